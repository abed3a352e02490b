{"seed":23,"child":{"name":"Juno","gaga":"carrot","stages":[{"habits":["harmony","doubling","no_endings","voicing"],"stretches":["cat","ball"],"nicknamed":[]},{"habits":["harmony","no_endings","voicing","shortening"],"stretches":["cat","ball"],"nicknamed":[]},{"habits":["no_endings","voicing","shortening","diminutive"],"stretches":["ball","dog"],"nicknamed":[]},{"habits":["voicing","shortening","diminutive","gliding"],"stretches":["ball","dog"],"nicknamed":[]},{"habits":["shortening","diminutive","gliding"],"stretches":["dog"],"nicknamed":["umbrella","candle","waffle","donut","helicopter","bucket","grapes"]},{"habits":["diminutive","gliding","backing"],"stretches":["dog"],"nicknamed":["umbrella","candle","waffle","donut","helicopter","bucket","grapes","lollipop","glasses","balloon","sponge","dragon","boots","elephant"]},{"habits":["gliding","backing","lisping"],"stretches":[],"nicknamed":["umbrella","candle","waffle","donut","helicopter","bucket","grapes","lollipop","glasses","balloon","sponge","dragon","boots","elephant","motorcycle","squirrel","broccoli","onion","honey","cheese","cactus"]},{"habits":["gliding","lisping"],"stretches":[],"nicknamed":["umbrella","candle","waffle","donut","helicopter","bucket","grapes","lollipop","glasses","balloon","sponge","dragon","boots","elephant","motorcycle","squirrel","broccoli","onion","honey","cheese","cactus","bubbles","coffee","vacuum","moon","egg","puddle","cabbage"]}]},"index":4,"trip":{"speech":{"habits":["shortening","diminutive","gliding"],"stretches":["dog"],"nicknamed":["umbrella","candle","waffle","donut","helicopter","bucket","grapes"]},"stops":[{"place":"outside","things":["airplane","bike","bus","butterfly","cat","helicopter","ladybug"],"chatter":["butterfly","ladybug"]},{"place":"clothes","things":["blanket","button","diaper","glasses","hat","slippers","umbrella"],"chatter":["blanket","diaper"],"want":"bus"},{"place":"home","things":["broom","bucket","pillow","plate","sponge","spoon","vacuum"],"chatter":["bucket","broom"],"want":"airplane"},{"place":"fridges","things":["butter","pickle","pizza","popsicle","soda","waffle","yogurt"],"chatter":["yogurt","butter"],"want":"slippers"}],"at":1,"phase":"asking","wait":{"turns":1,"was_heard":false,"was_half_understood":false},"mood":{"tiredness":2,"upset":1},"dollars":6,"understood":[]},"outcomes":[{"understood":["carrot","sweater","boots"],"had_tantrum":false},{"understood":["airplane","butter","cactus"],"had_tantrum":false},{"understood":["boots","slippers","broccoli"],"had_tantrum":false},{"understood":["pizza","fish","bread"],"had_tantrum":false}],"glossary":{"entries":[{"thing":"airplane","form":"bebe","age_in_months":24,"is_copy":false},{"thing":"stroller","form":"strostro","age_in_months":24,"is_copy":false},{"thing":"pineapple","form":"byebye","age_in_months":24,"is_copy":false},{"thing":"cucumber","form":"googoo","age_in_months":24,"is_copy":false},{"thing":"carrot","form":"gaga","age_in_months":24,"is_copy":false},{"thing":"slippers","form":"ga","age_in_months":24,"is_copy":false},{"thing":"mitten","form":"ga","age_in_months":24,"is_copy":false},{"thing":"sweater","form":"ga","age_in_months":24,"is_copy":false},{"thing":"cactus","form":"gaga","age_in_months":24,"is_copy":false},{"thing":"flower","form":"ga","age_in_months":24,"is_copy":false},{"thing":"boots","form":"boo","age_in_months":24,"is_copy":false},{"thing":"ladybug","form":"baw","age_in_months":25,"is_copy":false},{"thing":"bus","form":"buh","age_in_months":25,"is_copy":false},{"thing":"yogurt","form":"ga","age_in_months":25,"is_copy":false},{"thing":"cheese","form":"chee","age_in_months":25,"is_copy":false},{"thing":"airplane","form":"beblay","age_in_months":25,"is_copy":false},{"thing":"bucket","form":"baw","age_in_months":25,"is_copy":false},{"thing":"plate","form":"baw","age_in_months":25,"is_copy":false},{"thing":"butter","form":"ga","age_in_months":25,"is_copy":false},{"thing":"zebra","form":"beebra","age_in_months":25,"is_copy":false},{"thing":"guitar","form":"dah","age_in_months":25,"is_copy":false},{"thing":"cactus","form":"gadda","age_in_months":25,"is_copy":false},{"thing":"bike","form":"bygie","age_in_months":27,"is_copy":false},{"thing":"car","form":"goie","age_in_months":27,"is_copy":false},{"thing":"diaper","form":"dybie","age_in_months":27,"is_copy":false},{"thing":"necklace","form":"nellie","age_in_months":27,"is_copy":false},{"thing":"boots","form":"boosie","age_in_months":27,"is_copy":false},{"thing":"bread","form":"breddie","age_in_months":27,"is_copy":false},{"thing":"raisins","form":"rayzie","age_in_months":27,"is_copy":false},{"thing":"slippers","form":"slibbie","age_in_months":27,"is_copy":false},{"thing":"banana","form":"nannie","age_in_months":27,"is_copy":false},{"thing":"grapes","form":"bawlie","age_in_months":27,"is_copy":false},{"thing":"broccoli","form":"brollie","age_in_months":27,"is_copy":false},{"thing":"airplane","form":"epwie","age_in_months":28,"is_copy":false},{"thing":"bus","form":"bussie","age_in_months":28,"is_copy":false},{"thing":"egg","form":"bawwie","age_in_months":28,"is_copy":false},{"thing":"butter","form":"buddie","age_in_months":28,"is_copy":false},{"thing":"pizza","form":"bawwie","age_in_months":28,"is_copy":false},{"thing":"raisins","form":"wayzie","age_in_months":28,"is_copy":false},{"thing":"candy","form":"gandie","age_in_months":28,"is_copy":false},{"thing":"fish","form":"doggie","age_in_months":28,"is_copy":false},{"thing":"blanket","form":"bwanggie","age_in_months":28,"is_copy":false},{"thing":"shoe","form":"shooie","age_in_months":28,"is_copy":false},{"thing":"bread","form":"bweddie","age_in_months":28,"is_copy":false},{"thing":"butterfly","form":"doggie","age_in_months":30,"is_copy":false},{"thing":"ladybug","form":"doggie","age_in_months":30,"is_copy":false},{"thing":"blanket","form":"blankie","age_in_months":30,"is_copy":false},{"thing":"diaper","form":"dypie","age_in_months":30,"is_copy":false}],"notes":[{"word":"bussie","text":"something outside?","age_in_months":30}]}}