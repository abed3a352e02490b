{"seed":31,"child":{"name":"Rosa","gaga":"chocolate","stages":[{"habits":["harmony","doubling","backing","voicing"],"stretches":["car","hat"],"nicknamed":[]},{"habits":["harmony","backing","voicing","gliding"],"stretches":["car","hat"],"nicknamed":[]},{"habits":["backing","voicing","gliding","diminutive"],"stretches":["hat","truck"],"nicknamed":[]},{"habits":["backing","gliding","diminutive","no_beginning"],"stretches":["hat","truck"],"nicknamed":[]},{"habits":["backing","gliding","diminutive"],"stretches":["truck"],"nicknamed":["squirrel","vacuum","cucumber","broccoli","bucket","popsicle","honey"]},{"habits":["gliding","diminutive","fronting"],"stretches":["truck"],"nicknamed":["squirrel","vacuum","cucumber","broccoli","bucket","popsicle","honey","mitten","moon","waffle","boots","lollipop","motorcycle","onion"]},{"habits":["gliding","fronting","swapping"],"stretches":[],"nicknamed":["squirrel","vacuum","cucumber","broccoli","bucket","popsicle","honey","mitten","moon","waffle","boots","lollipop","motorcycle","onion","cheese","helicopter","coffee","puddle","egg","giraffe","helmet"]},{"habits":["gliding","swapping"],"stretches":[],"nicknamed":["squirrel","vacuum","cucumber","broccoli","bucket","popsicle","honey","mitten","moon","waffle","boots","lollipop","motorcycle","onion","cheese","helicopter","coffee","puddle","egg","giraffe","helmet","grapes","bubbles","candle","umbrella","slippers","zebra","cactus"]}]},"index":0,"trip":{"speech":{"stet_version":2,"terms":[{"thing":"airplane","meant":"airplane","beats":2,"name":"bairbair","steps":[{"form":"pairplane","reason":"lets a later k, g, p, b or m take over the start"},{"form":"pairpair","reason":"says a long word's loudest syllable twice"},{"form":"bairbair","reason":"turns p, t and k into b, d and g before a vowel"}],"copied":"bairbair"},{"thing":"bike","meant":"car","beats":1,"name":"gar","steps":[{"form":"car","reason":"uses this word for everything on wheels"},{"form":"gar","reason":"turns p, t and k into b, d and g before a vowel"}],"copied":"bike"},{"thing":"bird","meant":"bird","beats":1,"name":"bird","steps":[],"copied":"bird"},{"thing":"bus","meant":"car","beats":1,"name":"gar","steps":[{"form":"car","reason":"uses this word for everything on wheels"},{"form":"gar","reason":"turns p, t and k into b, d and g before a vowel"}],"copied":"bus"},{"thing":"butterfly","meant":"butterfly","beats":3,"name":"bubu","steps":[{"form":"bubu","reason":"says a long word's loudest syllable twice"}],"copied":"bubu"},{"thing":"car","meant":"car","beats":1,"name":"gar","steps":[{"form":"gar","reason":"turns p, t and k into b, d and g before a vowel"}],"copied":"gar"},{"thing":"cat","meant":"cat","beats":1,"name":"gat","steps":[{"form":"gat","reason":"turns p, t and k into b, d and g before a vowel"}],"copied":"gat"},{"thing":"dog","meant":"dog","beats":1,"name":"gog","steps":[{"form":"gog","reason":"lets a later k, g, p, b or m take over the start"}],"copied":"gog"},{"thing":"helicopter","meant":"helicopter","beats":4,"name":"hehe","steps":[{"form":"hehe","reason":"says a long word's loudest syllable twice"}],"copied":"hehe"},{"thing":"ladybug","meant":"ladybug","beats":3,"name":"laylay","steps":[{"form":"laylay","reason":"says a long word's loudest syllable twice"}],"copied":"laylay"},{"thing":"moon","meant":"moon","beats":1,"name":"moon","steps":[],"copied":"moon"},{"thing":"motorcycle","meant":"car","beats":1,"name":"gar","steps":[{"form":"car","reason":"uses this word for everything on wheels"},{"form":"gar","reason":"turns p, t and k into b, d and g before a vowel"}],"copied":"momo"},{"thing":"puddle","meant":"puddle","beats":2,"name":"bubu","steps":[{"form":"pupu","reason":"says a long word's loudest syllable twice"},{"form":"bubu","reason":"turns p, t and k into b, d and g before a vowel"}],"copied":"bubu"},{"thing":"squirrel","meant":"squirrel","beats":2,"name":"skwerskwer","steps":[{"form":"skwerskwer","reason":"says a long word's loudest syllable twice"}],"copied":"skwerskwer"},{"thing":"stroller","meant":"car","beats":1,"name":"gar","steps":[{"form":"car","reason":"uses this word for everything on wheels"},{"form":"gar","reason":"turns p, t and k into b, d and g before a vowel"}],"copied":"skroskro"},{"thing":"taxi","meant":"car","beats":1,"name":"gar","steps":[{"form":"car","reason":"uses this word for everything on wheels"},{"form":"gar","reason":"turns p, t and k into b, d and g before a vowel"}],"copied":"gaga"},{"thing":"truck","meant":"car","beats":1,"name":"gar","steps":[{"form":"car","reason":"uses this word for everything on wheels"},{"form":"gar","reason":"turns p, t and k into b, d and g before a vowel"}],"copied":"gruck"},{"thing":"apple","meant":"apple","beats":2,"name":"baba","steps":[{"form":"papple","reason":"lets a later k, g, p, b or m take over the start"},{"form":"papa","reason":"says a long word's loudest syllable twice"},{"form":"baba","reason":"turns p, t and k into b, d and g before a vowel"}],"copied":"baba"},{"thing":"avocado","meant":"avocado","beats":4,"name":"gaga","steps":[{"form":"kaka","reason":"says a long word's loudest syllable twice"},{"form":"gaga","reason":"turns p, t and k into b, d and g before a vowel"}],"copied":"gaga"},{"thing":"banana","meant":"banana","beats":3,"name":"nana","steps":[{"form":"nana","reason":"says a long word's loudest syllable twice"}],"copied":"nana"},{"thing":"broccoli","meant":"broccoli","beats":3,"name":"brabra","steps":[{"form":"brabra","reason":"says a long word's loudest syllable twice"}],"copied":"brabra"},{"thing":"cabbage","meant":"cabbage","beats":2,"name":"baba","steps":[{"form":"babbij","reason":"lets a later k, g, p, b or m take over the start"},{"form":"baba","reason":"says a long word's loudest syllable twice"}],"copied":"baba"},{"thing":"carrot","meant":"carrot","beats":2,"name":"gaga","steps":[{"form":"kaka","reason":"says a long word's loudest syllable twice"},{"form":"gaga","reason":"turns p, t and k into b, d and g before a vowel"}],"copied":"gaga"},{"thing":"cucumber","meant":"cucumber","beats":3,"name":"googoo","steps":[{"form":"kookumber","reason":"lets a later k, g, p, b or m take over the start"},{"form":"kookoo","reason":"says a long word's loudest syllable twice"},{"form":"googoo","reason":"turns p, t and k into b, d and g before a vowel"}],"copied":"googoo"},{"thing":"grapes","meant":"grapes","beats":1,"name":"bayps","steps":[{"form":"payps","reason":"lets a later k, g, p, b or m take over the start"},{"form":"bayps","reason":"turns p, t and k into b, d and g before a vowel"}],"copied":"bayps"},{"thing":"lemon","meant":"lemon","beats":2,"name":"meme","steps":[{"form":"memman","reason":"lets a later k, g, p, b or m take over the start"},{"form":"meme","reason":"says a long word's loudest syllable twice"}],"copied":"meme"},{"thing":"melon","meant":"melon","beats":2,"name":"meme","steps":[{"form":"meme","reason":"says a long word's loudest syllable twice"}],"copied":"meme"},{"thing":"onion","meant":"onion","beats":2,"name":"nunu","steps":[{"form":"nunu","reason":"says a long word's loudest syllable twice"}],"copied":"nunu"},{"thing":"orange","meant":"orange","beats":2,"name":"rara","steps":[{"form":"rara","reason":"says a long word's loudest syllable twice"}],"copied":"rara"},{"thing":"pepper","meant":"pepper","beats":2,"name":"bebe","steps":[{"form":"pepe","reason":"says a long word's loudest syllable twice"},{"form":"bebe","reason":"turns p, t and k into b, d and g before a vowel"}],"copied":"bebe"},{"thing":"pineapple","meant":"pineapple","beats":3,"name":"byebye","steps":[{"form":"pyepye","reason":"says a long word's loudest syllable twice"},{"form":"byebye","reason":"turns p, t and k into b, d and g before a vowel"}],"copied":"byebye"},{"thing":"potato","meant":"potato","beats":3,"name":"gaygay","steps":[{"form":"taytay","reason":"says a long word's loudest syllable twice"},{"form":"kaykay","reason":"turns t and d into k and g before a vowel"},{"form":"gaygay","reason":"turns p, t and k into b, d and g before a vowel"}],"copied":"gaygay"},{"thing":"strawberry","meant":"strawberry","beats":3,"name":"baba","steps":[{"form":"bawberie","reason":"lets a later k, g, p, b or m take over the start"},{"form":"baba","reason":"says a long word's loudest syllable twice"}],"copied":"baba"},{"thing":"tomato","meant":"tomato","beats":3,"name":"maymay","steps":[{"form":"maymay","reason":"says a long word's loudest syllable twice"}],"copied":"maymay"},{"thing":"bagel","meant":"bagel","beats":2,"name":"baybay","steps":[{"form":"baybay","reason":"says a long word's loudest syllable twice"}],"copied":"baybay"},{"thing":"bread","meant":"bread","beats":1,"name":"bread","steps":[],"copied":"bread"},{"thing":"cake","meant":"cake","beats":1,"name":"gake","steps":[{"form":"gake","reason":"turns p, t and k into b, d and g before a vowel"}],"copied":"gake"},{"thing":"candy","meant":"candy","beats":2,"name":"gaga","steps":[{"form":"kaka","reason":"says a long word's loudest syllable twice"},{"form":"gaga","reason":"turns p, t and k into b, d and g before a vowel"}],"copied":"gaga"},{"thing":"cereal","meant":"cereal","beats":3,"name":"seesee","steps":[{"form":"seesee","reason":"says a long word's loudest syllable twice"}],"copied":"seesee"},{"thing":"chocolate","meant":"chocolate","beats":2,"name":"gaga","steps":[{"form":"koklat","reason":"lets a later k, g, p, b or m take over the start"},{"form":"kaka","reason":"says a long word's loudest syllable twice"},{"form":"gaga","reason":"turns p, t and k into b, d and g before a vowel"}],"copied":"gaga"},{"thing":"coffee","meant":"coffee","beats":2,"name":"gaga","steps":[{"form":"kaka","reason":"says a long word's loudest syllable twice"},{"form":"gaga","reason":"turns p, t and k into b, d and g before a vowel"}],"copied":"gaga"},{"thing":"cookie","meant":"cookie","beats":2,"name":"googoo","steps":[{"form":"kookoo","reason":"says a long word's loudest syllable twice"},{"form":"googoo","reason":"turns p, t and k into b, d and g before a vowel"}],"copied":"googoo"},{"thing":"cracker","meant":"cracker","beats":2,"name":"gaga","steps":[{"form":"kacker","reason":"lets a later k, g, p, b or m take over the start"},{"form":"kaka","reason":"says a long word's loudest syllable twice"},{"form":"gaga","reason":"turns p, t and k into b, d and g before a vowel"}],"copied":"gaga"},{"thing":"donut","meant":"donut","beats":2,"name":"gogo","steps":[{"form":"dodo","reason":"says a long word's loudest syllable twice"},{"form":"gogo","reason":"turns t and d into k and g before a vowel"}],"copied":"gogo"},{"thing":"honey","meant":"honey","beats":2,"name":"huhu","steps":[{"form":"huhu","reason":"says a long word's loudest syllable twice"}],"copied":"huhu"},{"thing":"lollipop","meant":"lollipop","beats":3,"name":"lala","steps":[{"form":"lala","reason":"says a long word's loudest syllable twice"}],"copied":"lala"},{"thing":"muffin","meant":"muffin","beats":2,"name":"mumu","steps":[{"form":"mumu","reason":"says a long word's loudest syllable twice"}],"copied":"mumu"},{"thing":"popcorn","meant":"popcorn","beats":2,"name":"baba","steps":[{"form":"papa","reason":"says a long word's loudest syllable twice"},{"form":"baba","reason":"turns p, t and k into b, d and g before a vowel"}],"copied":"baba"},{"thing":"pretzel","meant":"pretzel","beats":2,"name":"brebre","steps":[{"form":"prepre","reason":"says a long word's loudest syllable twice"},{"form":"brebre","reason":"turns p, t and k into b, d and g before a vowel"}],"copied":"brebre"},{"thing":"raisins","meant":"raisins","beats":2,"name":"rayray","steps":[{"form":"rayray","reason":"says a long word's loudest syllable twice"}],"copied":"rayray"},{"thing":"spaghetti","meant":"spaghetti","beats":3,"name":"gege","steps":[{"form":"gege","reason":"says a long word's loudest syllable twice"}],"copied":"gege"},{"thing":"butter","meant":"butter","beats":2,"name":"bubu","steps":[{"form":"bubu","reason":"says a long word's loudest syllable twice"}],"copied":"bubu"},{"thing":"cheese","meant":"cheese","beats":1,"name":"cheese","steps":[],"copied":"cheese"},{"thing":"egg","meant":"egg","beats":1,"name":"geg","steps":[{"form":"geg","reason":"lets a later k, g, p, b or m take over the start"}],"copied":"geg"},{"thing":"fish","meant":"fish","beats":1,"name":"fish","steps":[],"copied":"fish"},{"thing":"juice","meant":"juice","beats":1,"name":"juice","steps":[],"copied":"juice"},{"thing":"lemonade","meant":"lemonade","beats":3,"name":"naynay","steps":[{"form":"naynay","reason":"says a long word's loudest syllable twice"}],"copied":"naynay"},{"thing":"milk","meant":"milk","beats":1,"name":"milk","steps":[],"copied":"milk"},{"thing":"pickle","meant":"pickle","beats":2,"name":"bibi","steps":[{"form":"pipi","reason":"says a long word's loudest syllable twice"},{"form":"bibi","reason":"turns p, t and k into b, d and g before a vowel"}],"copied":"bibi"},{"thing":"pizza","meant":"pizza","beats":2,"name":"beebee","steps":[{"form":"peepee","reason":"says a long word's loudest syllable twice"},{"form":"beebee","reason":"turns p, t and k into b, d and g before a vowel"}],"copied":"beebee"},{"thing":"popsicle","meant":"popsicle","beats":3,"name":"baba","steps":[{"form":"papa","reason":"says a long word's loudest syllable twice"},{"form":"baba","reason":"turns p, t and k into b, d and g before a vowel"}],"copied":"baba"},{"thing":"sausage","meant":"sausage","beats":2,"name":"sasa","steps":[{"form":"sasa","reason":"says a long word's loudest syllable twice"}],"copied":"sasa"},{"thing":"smoothie","meant":"smoothie","beats":2,"name":"smoosmoo","steps":[{"form":"smoosmoo","reason":"says a long word's loudest syllable twice"}],"copied":"smoosmoo"},{"thing":"soda","meant":"soda","beats":2,"name":"soso","steps":[{"form":"soso","reason":"says a long word's loudest syllable twice"}],"copied":"soso"},{"thing":"waffle","meant":"waffle","beats":2,"name":"wawa","steps":[{"form":"wawa","reason":"says a long word's loudest syllable twice"}],"copied":"wawa"},{"thing":"water","meant":"water","beats":2,"name":"wawa","steps":[{"form":"wawa","reason":"says a long word's loudest syllable twice"}],"copied":"wawa"},{"thing":"yogurt","meant":"yogurt","beats":2,"name":"gogo","steps":[{"form":"gogert","reason":"lets a later k, g, p, b or m take over the start"},{"form":"gogo","reason":"says a long word's loudest syllable twice"}],"copied":"gogo"},{"thing":"ball","meant":"ball","beats":1,"name":"ball","steps":[],"copied":"ball"},{"thing":"balloon","meant":"balloon","beats":2,"name":"looloo","steps":[{"form":"looloo","reason":"says a long word's loudest syllable twice"}],"copied":"looloo"},{"thing":"bubbles","meant":"bubbles","beats":2,"name":"bubu","steps":[{"form":"bubu","reason":"says a long word's loudest syllable twice"}],"copied":"bubu"},{"thing":"crayon","meant":"crayon","beats":2,"name":"graygray","steps":[{"form":"kraykray","reason":"says a long word's loudest syllable twice"},{"form":"graygray","reason":"turns p, t and k into b, d and g before a vowel"}],"copied":"graygray"},{"thing":"dinosaur","meant":"dinosaur","beats":3,"name":"gyegye","steps":[{"form":"dyedye","reason":"says a long word's loudest syllable twice"},{"form":"gyegye","reason":"turns t and d into k and g before a vowel"}],"copied":"gyegye"},{"thing":"dragon","meant":"dragon","beats":2,"name":"gaga","steps":[{"form":"gaggan","reason":"lets a later k, g, p, b or m take over the start"},{"form":"gaga","reason":"says a long word's loudest syllable twice"}],"copied":"gaga"},{"thing":"drum","meant":"drum","beats":1,"name":"mum","steps":[{"form":"mum","reason":"lets a later k, g, p, b or m take over the start"}],"copied":"mum"},{"thing":"elephant","meant":"elephant","beats":3,"name":"lele","steps":[{"form":"lele","reason":"says a long word's loudest syllable twice"}],"copied":"lele"},{"thing":"giraffe","meant":"giraffe","beats":2,"name":"fafa","steps":[{"form":"fafa","reason":"says a long word's loudest syllable twice"}],"copied":"fafa"},{"thing":"guitar","meant":"guitar","beats":2,"name":"gaga","steps":[{"form":"tata","reason":"says a long word's loudest syllable twice"},{"form":"kaka","reason":"turns t and d into k and g before a vowel"},{"form":"gaga","reason":"turns p, t and k into b, d and g before a vowel"}],"copied":"gaga"},{"thing":"monkey","meant":"monkey","beats":2,"name":"mumu","steps":[{"form":"mumu","reason":"says a long word's loudest syllable twice"}],"copied":"mumu"},{"thing":"rabbit","meant":"rabbit","beats":2,"name":"baba","steps":[{"form":"babbit","reason":"lets a later k, g, p, b or m take over the start"},{"form":"baba","reason":"says a long word's loudest syllable twice"}],"copied":"baba"},{"thing":"rocket","meant":"rocket","beats":2,"name":"rara","steps":[{"form":"rara","reason":"says a long word's loudest syllable twice"}],"copied":"rara"},{"thing":"teddy","meant":"teddy","beats":2,"name":"gege","steps":[{"form":"tete","reason":"says a long word's loudest syllable twice"},{"form":"keke","reason":"turns t and d into k and g before a vowel"},{"form":"gege","reason":"turns p, t and k into b, d and g before a vowel"}],"copied":"gege"},{"thing":"train","meant":"car","beats":1,"name":"gar","steps":[{"form":"car","reason":"uses this word for everything on wheels"},{"form":"gar","reason":"turns p, t and k into b, d and g before a vowel"}],"copied":"grane"},{"thing":"wagon","meant":"car","beats":1,"name":"gar","steps":[{"form":"car","reason":"uses this word for everything on wheels"},{"form":"gar","reason":"turns p, t and k into b, d and g before a vowel"}],"copied":"gaga"},{"thing":"whistle","meant":"whistle","beats":2,"name":"wiwi","steps":[{"form":"wiwi","reason":"says a long word's loudest syllable twice"}],"copied":"wiwi"},{"thing":"zebra","meant":"zebra","beats":2,"name":"beebee","steps":[{"form":"beebra","reason":"lets a later k, g, p, b or m take over the start"},{"form":"beebee","reason":"says a long word's loudest syllable twice"}],"copied":"beebee"},{"thing":"backpack","meant":"hat","beats":1,"name":"hat","steps":[{"form":"hat","reason":"uses this word for everything you can wear"}],"copied":"baba"},{"thing":"blanket","meant":"blanket","beats":2,"name":"blabla","steps":[{"form":"blabla","reason":"says a long word's loudest syllable twice"}],"copied":"blabla"},{"thing":"boots","meant":"hat","beats":1,"name":"hat","steps":[{"form":"hat","reason":"uses this word for everything you can wear"}],"copied":"boots"},{"thing":"button","meant":"button","beats":2,"name":"bubu","steps":[{"form":"bubu","reason":"says a long word's loudest syllable twice"}],"copied":"bubu"},{"thing":"diaper","meant":"hat","beats":1,"name":"hat","steps":[{"form":"hat","reason":"uses this word for everything you can wear"}],"copied":"byebye"},{"thing":"glasses","meant":"hat","beats":1,"name":"hat","steps":[{"form":"hat","reason":"uses this word for everything you can wear"}],"copied":"glagla"},{"thing":"hat","meant":"hat","beats":1,"name":"hat","steps":[],"copied":"hat"},{"thing":"helmet","meant":"hat","beats":1,"name":"hat","steps":[{"form":"hat","reason":"uses this word for everything you can wear"}],"copied":"meme"},{"thing":"jacket","meant":"hat","beats":1,"name":"hat","steps":[{"form":"hat","reason":"uses this word for everything you can wear"}],"copied":"gaga"},{"thing":"mitten","meant":"hat","beats":1,"name":"hat","steps":[{"form":"hat","reason":"uses this word for everything you can wear"}],"copied":"mimi"},{"thing":"necklace","meant":"hat","beats":1,"name":"hat","steps":[{"form":"hat","reason":"uses this word for everything you can wear"}],"copied":"gege"},{"thing":"pajamas","meant":"hat","beats":1,"name":"hat","steps":[{"form":"hat","reason":"uses this word for everything you can wear"}],"copied":"mama"},{"thing":"scarf","meant":"hat","beats":1,"name":"hat","steps":[{"form":"hat","reason":"uses this word for everything you can wear"}],"copied":"scarf"},{"thing":"shoe","meant":"hat","beats":1,"name":"hat","steps":[{"form":"hat","reason":"uses this word for everything you can wear"}],"copied":"shoe"},{"thing":"slippers","meant":"hat","beats":1,"name":"hat","steps":[{"form":"hat","reason":"uses this word for everything you can wear"}],"copied":"bibi"},{"thing":"sweater","meant":"hat","beats":1,"name":"hat","steps":[{"form":"hat","reason":"uses this word for everything you can wear"}],"copied":"sweswe"},{"thing":"umbrella","meant":"umbrella","beats":3,"name":"brebre","steps":[{"form":"brebre","reason":"says a long word's loudest syllable twice"}],"copied":"brebre"},{"thing":"bottle","meant":"bottle","beats":2,"name":"baba","steps":[{"form":"baba","reason":"says a long word's loudest syllable twice"}],"copied":"baba"},{"thing":"broom","meant":"broom","beats":1,"name":"broom","steps":[],"copied":"broom"},{"thing":"bucket","meant":"bucket","beats":2,"name":"bubu","steps":[{"form":"bubu","reason":"says a long word's loudest syllable twice"}],"copied":"bubu"},{"thing":"cactus","meant":"cactus","beats":2,"name":"gaga","steps":[{"form":"kaka","reason":"says a long word's loudest syllable twice"},{"form":"gaga","reason":"turns p, t and k into b, d and g before a vowel"}],"copied":"gaga"},{"thing":"candle","meant":"candle","beats":2,"name":"gaga","steps":[{"form":"kaka","reason":"says a long word's loudest syllable twice"},{"form":"gaga","reason":"turns p, t and k into b, d and g before a vowel"}],"copied":"gaga"},{"thing":"cup","meant":"cup","beats":1,"name":"bup","steps":[{"form":"pup","reason":"lets a later k, g, p, b or m take over the start"},{"form":"bup","reason":"turns p, t and k into b, d and g before a vowel"}],"copied":"bup"},{"thing":"flashlight","meant":"flashlight","beats":2,"name":"flafla","steps":[{"form":"flafla","reason":"says a long word's loudest syllable twice"}],"copied":"flafla"},{"thing":"flower","meant":"flower","beats":2,"name":"flowflow","steps":[{"form":"flowflow","reason":"says a long word's loudest syllable twice"}],"copied":"flowflow"},{"thing":"hammer","meant":"hammer","beats":2,"name":"mama","steps":[{"form":"mammer","reason":"lets a later k, g, p, b or m take over the start"},{"form":"mama","reason":"says a long word's loudest syllable twice"}],"copied":"mama"},{"thing":"ladder","meant":"ladder","beats":2,"name":"lala","steps":[{"form":"lala","reason":"says a long word's loudest syllable twice"}],"copied":"lala"},{"thing":"pillow","meant":"pillow","beats":2,"name":"bibi","steps":[{"form":"pipi","reason":"says a long word's loudest syllable twice"},{"form":"bibi","reason":"turns p, t and k into b, d and g before a vowel"}],"copied":"bibi"},{"thing":"plate","meant":"plate","beats":1,"name":"blate","steps":[{"form":"blate","reason":"turns p, t and k into b, d and g before a vowel"}],"copied":"blate"},{"thing":"scissors","meant":"scissors","beats":2,"name":"sisi","steps":[{"form":"sisi","reason":"says a long word's loudest syllable twice"}],"copied":"sisi"},{"thing":"soap","meant":"soap","beats":1,"name":"bope","steps":[{"form":"pope","reason":"lets a later k, g, p, b or m take over the start"},{"form":"bope","reason":"turns p, t and k into b, d and g before a vowel"}],"copied":"bope"},{"thing":"sponge","meant":"sponge","beats":1,"name":"sponge","steps":[],"copied":"sponge"},{"thing":"spoon","meant":"spoon","beats":1,"name":"spoon","steps":[],"copied":"spoon"},{"thing":"toothbrush","meant":"toothbrush","beats":2,"name":"boothbrush","steps":[{"form":"boothbrush","reason":"lets a later k, g, p, b or m take over the start"}],"copied":"boothbrush"},{"thing":"vacuum","meant":"car","beats":1,"name":"gar","steps":[{"form":"car","reason":"uses this word for everything on wheels"},{"form":"gar","reason":"turns p, t and k into b, d and g before a vowel"}],"copied":"vava"}]},"stops":[{"place":"outside","things":["airplane","car","cat","puddle","taxi"],"chatter":["car","cat"]},{"place":"snacks","things":["bagel","chocolate","cookie","cracker","honey"],"chatter":["bagel","cookie"],"want":"chocolate"},{"place":"produce","things":["broccoli","cabbage","grapes","orange","potato"],"chatter":["grapes","orange"],"want":"cabbage"},{"place":"home","things":["bottle","cup","spoon","toothbrush","vacuum"],"chatter":["bottle","toothbrush"],"want":"taxi"}],"at":1,"phase":"asking","wait":{"turns":0,"was_heard":false,"was_half_understood":false},"mood":{"tiredness":1,"upset":0},"dollars":6,"understood":[]},"outcomes":[],"glossary":{"entries":[{"thing":"car","form":"gar","age_in_months":24,"is_copy":false},{"thing":"cat","form":"gat","age_in_months":24,"is_copy":false},{"thing":"bagel","form":"baybay","age_in_months":24,"is_copy":false},{"thing":"cookie","form":"googoo","age_in_months":24,"is_copy":false}],"notes":[]},"shown":[],"theory":{"quirks":[{"habit":"harmony"},{"habit":"doubling"},{"habit":"voicing"}]}}