{"seed":14,"child":{"name":"Rosa","gaga":"cracker","stages":[{"habits":["simplifying","doubling","no_endings","voicing"],"stretches":["truck","ball"],"nicknamed":[]},{"habits":["simplifying","no_endings","voicing","gliding"],"stretches":["truck","ball"],"nicknamed":[]},{"habits":["simplifying","voicing","gliding","swapping"],"stretches":["ball","cookie"],"nicknamed":[]},{"habits":["simplifying","gliding","swapping","lisping"],"stretches":["ball","cookie"],"nicknamed":[]},{"habits":["gliding","swapping","lisping"],"stretches":["cookie"],"nicknamed":["donut","helicopter","balloon","moon","broom","slippers","cheese"]},{"habits":["swapping","lisping","no_beginning"],"stretches":["cookie"],"nicknamed":["donut","helicopter","balloon","moon","broom","slippers","cheese","broccoli","elephant","carrot","sponge","milk","zebra","soda"]},{"habits":["swapping","lisping","shortening"],"stretches":[],"nicknamed":["donut","helicopter","balloon","moon","broom","slippers","cheese","broccoli","elephant","carrot","sponge","milk","zebra","soda","coffee","bubbles","squirrel","helmet","onion","egg","banana"]},{"habits":["swapping","lisping"],"stretches":[],"nicknamed":["donut","helicopter","balloon","moon","broom","slippers","cheese","broccoli","elephant","carrot","sponge","milk","zebra","soda","coffee","bubbles","squirrel","helmet","onion","egg","banana","candle","airplane","grapes","bucket","giraffe","glasses","scarf"]}]},"index":4,"trip":{"speech":{"stet_version":2,"terms":[{"thing":"airplane","meant":"airplane","beats":2,"name":"epwane","steps":[{"form":"epwane","reason":"turns r and l into w or a vowel"}],"copied":"epwane"},{"thing":"bike","meant":"bike","beats":1,"name":"kibe","steps":[{"form":"kibe","reason":"swaps two consonants around"}],"copied":"kibe"},{"thing":"bird","meant":"bird","beats":1,"name":"dub","steps":[{"form":"derb","reason":"swaps two consonants around"},{"form":"dub","reason":"turns r and l into w or a vowel"}],"copied":"dub"},{"thing":"bus","meant":"bus","beats":1,"name":"thub","steps":[{"form":"sub","reason":"swaps two consonants around"},{"form":"thub","reason":"turns s, z and sh into th"}],"copied":"thub"},{"thing":"butterfly","meant":"butterfly","beats":3,"name":"tubbafwye","steps":[{"form":"tubberflye","reason":"swaps two consonants around"},{"form":"tubbafwye","reason":"turns r and l into w or a vowel"}],"copied":"tubbafwye"},{"thing":"car","meant":"car","beats":1,"name":"kah","steps":[{"form":"kah","reason":"turns r and l into w or a vowel"}],"copied":"kah"},{"thing":"cat","meant":"cat","beats":1,"name":"tack","steps":[{"form":"tack","reason":"swaps two consonants around"}],"copied":"tack"},{"thing":"dog","meant":"dog","beats":1,"name":"god","steps":[{"form":"god","reason":"swaps two consonants around"}],"copied":"god"},{"thing":"helicopter","meant":"spin bird","beats":2,"name":"thpin dub","steps":[{"form":"spin bird","reason":"has made up her own name for it"},{"form":"spin derb","reason":"swaps two consonants around"},{"form":"thpin derb","reason":"turns s, z and sh into th"},{"form":"thpin dub","reason":"turns r and l into w or a vowel"}],"copied":"wehakopta"},{"thing":"ladybug","meant":"ladybug","beats":3,"name":"dayweebug","steps":[{"form":"dayleebug","reason":"swaps two consonants around"},{"form":"dayweebug","reason":"turns r and l into w or a vowel"}],"copied":"dayweebug"},{"thing":"moon","meant":"night ball","beats":2,"name":"tine wawb","steps":[{"form":"night ball","reason":"has made up her own name for it"},{"form":"tine lawb","reason":"swaps two consonants around"},{"form":"tine wawb","reason":"turns r and l into w or a vowel"}],"copied":"noom"},{"thing":"motorcycle","meant":"motorcycle","beats":4,"name":"tomathyko","steps":[{"form":"tomersykle","reason":"swaps two consonants around"},{"form":"tomerthykle","reason":"turns s, z and sh into th"},{"form":"tomathyko","reason":"turns r and l into w or a vowel"}],"copied":"tomathyko"},{"thing":"puddle","meant":"puddle","beats":2,"name":"duppo","steps":[{"form":"dupple","reason":"swaps two consonants around"},{"form":"duppo","reason":"turns r and l into w or a vowel"}],"copied":"duppo"},{"thing":"squirrel","meant":"squirrel","beats":2,"name":"thkwuo","steps":[{"form":"thkwerle","reason":"turns s, z and sh into th"},{"form":"thkwuo","reason":"turns r and l into w or a vowel"}],"copied":"thkwuo"},{"thing":"stroller","meant":"stroller","beats":2,"name":"wothtwa","steps":[{"form":"lostrer","reason":"swaps two consonants around"},{"form":"lothtrer","reason":"turns s, z and sh into th"},{"form":"wothtwa","reason":"turns r and l into w or a vowel"}],"copied":"wothtwa"},{"thing":"taxi","meant":"taxi","beats":2,"name":"thaktie","steps":[{"form":"saktie","reason":"swaps two consonants around"},{"form":"thaktie","reason":"turns s, z and sh into th"}],"copied":"thaktie"},{"thing":"truck","meant":"truck","beats":1,"name":"twuck","steps":[{"form":"twuck","reason":"turns r and l into w or a vowel"}],"copied":"twuck"},{"thing":"apple","meant":"cookie","beats":2,"name":"cookie","steps":[{"form":"cookie","reason":"uses this word for everything sweet"}],"copied":"appo"},{"thing":"avocado","meant":"avocado","beats":4,"name":"avadocko","steps":[{"form":"avadocko","reason":"swaps two consonants around"}],"copied":"avadocko"},{"thing":"banana","meant":"cookie","beats":2,"name":"cookie","steps":[{"form":"cookie","reason":"uses this word for everything sweet"}],"copied":"banana"},{"thing":"broccoli","meant":"broccoli","beats":3,"name":"kobwawie","steps":[{"form":"kobralie","reason":"swaps two consonants around"},{"form":"kobwawie","reason":"turns r and l into w or a vowel"}],"copied":"kobwawie"},{"thing":"cabbage","meant":"cabbage","beats":2,"name":"backij","steps":[{"form":"backij","reason":"swaps two consonants around"}],"copied":"backij"},{"thing":"carrot","meant":"carrot","beats":2,"name":"wackat","steps":[{"form":"rackat","reason":"swaps two consonants around"},{"form":"wackat","reason":"turns r and l into w or a vowel"}],"copied":"wackat"},{"thing":"cucumber","meant":"cucumber","beats":3,"name":"kookyumba","steps":[{"form":"kookyumber","reason":"swaps two consonants around"},{"form":"kookyumba","reason":"turns r and l into w or a vowel"}],"copied":"kookyumba"},{"thing":"grapes","meant":"cookie","beats":2,"name":"cookie","steps":[{"form":"cookie","reason":"uses this word for everything sweet"}],"copied":"gwaypth"},{"thing":"lemon","meant":"lemon","beats":2,"name":"mewan","steps":[{"form":"mellan","reason":"swaps two consonants around"},{"form":"mewan","reason":"turns r and l into w or a vowel"}],"copied":"mewan"},{"thing":"melon","meant":"cookie","beats":2,"name":"cookie","steps":[{"form":"cookie","reason":"uses this word for everything sweet"}],"copied":"wemman"},{"thing":"onion","meant":"onion","beats":2,"name":"onion","steps":[],"copied":"onion"},{"thing":"orange","meant":"cookie","beats":2,"name":"cookie","steps":[{"form":"cookie","reason":"uses this word for everything sweet"}],"copied":"owinj"},{"thing":"pepper","meant":"pepper","beats":2,"name":"peppa","steps":[{"form":"peppa","reason":"turns r and l into w or a vowel"}],"copied":"peppa"},{"thing":"pineapple","meant":"cookie","beats":2,"name":"cookie","steps":[{"form":"cookie","reason":"uses this word for everything sweet"}],"copied":"nypapo"},{"thing":"potato","meant":"potato","beats":3,"name":"potato","steps":[],"copied":"potato"},{"thing":"strawberry","meant":"cookie","beats":2,"name":"cookie","steps":[{"form":"cookie","reason":"uses this word for everything sweet"}],"copied":"bawthtwewie"},{"thing":"tomato","meant":"tomato","beats":3,"name":"tataymo","steps":[{"form":"tataymo","reason":"swaps two consonants around"}],"copied":"tataymo"},{"thing":"bagel","meant":"bagel","beats":2,"name":"gaybo","steps":[{"form":"gayble","reason":"swaps two consonants around"},{"form":"gaybo","reason":"turns r and l into w or a vowel"}],"copied":"gaybo"},{"thing":"bread","meant":"bread","beats":1,"name":"bwed","steps":[{"form":"bwed","reason":"turns r and l into w or a vowel"}],"copied":"bwed"},{"thing":"cake","meant":"cookie","beats":2,"name":"cookie","steps":[{"form":"cookie","reason":"uses this word for everything sweet"}],"copied":"cake"},{"thing":"candy","meant":"cookie","beats":2,"name":"cookie","steps":[{"form":"cookie","reason":"uses this word for everything sweet"}],"copied":"dankie"},{"thing":"cereal","meant":"cookie","beats":2,"name":"cookie","steps":[{"form":"cookie","reason":"uses this word for everything sweet"}],"copied":"weetheeo"},{"thing":"chocolate","meant":"cookie","beats":2,"name":"cookie","steps":[{"form":"cookie","reason":"uses this word for everything sweet"}],"copied":"wokchat"},{"thing":"coffee","meant":"coffee","beats":2,"name":"coffee","steps":[],"copied":"coffee"},{"thing":"cookie","meant":"cookie","beats":2,"name":"cookie","steps":[],"copied":"cookie"},{"thing":"cracker","meant":"cracker","beats":2,"name":"kakwa","steps":[{"form":"kakrer","reason":"swaps two consonants around"},{"form":"kakwa","reason":"turns r and l into w or a vowel"}],"copied":"kakwa"},{"thing":"donut","meant":"hole cake","beats":2,"name":"hole cake","steps":[{"form":"hole cake","reason":"has made up her own name for it"}],"copied":"nodut"},{"thing":"honey","meant":"cookie","beats":2,"name":"cookie","steps":[{"form":"cookie","reason":"uses this word for everything sweet"}],"copied":"nuhie"},{"thing":"lollipop","meant":"cookie","beats":2,"name":"cookie","steps":[{"form":"cookie","reason":"uses this word for everything sweet"}],"copied":"woweepop"},{"thing":"muffin","meant":"cookie","beats":2,"name":"cookie","steps":[{"form":"cookie","reason":"uses this word for everything sweet"}],"copied":"fummin"},{"thing":"popcorn","meant":"popcorn","beats":2,"name":"popkawn","steps":[{"form":"popkawn","reason":"turns r and l into w or a vowel"}],"copied":"popkawn"},{"thing":"pretzel","meant":"pretzel","beats":2,"name":"thetpwo","steps":[{"form":"setprle","reason":"swaps two consonants around"},{"form":"thetprle","reason":"turns s, z and sh into th"},{"form":"thetpwo","reason":"turns r and l into w or a vowel"}],"copied":"thetpwo"},{"thing":"raisins","meant":"cookie","beats":2,"name":"cookie","steps":[{"form":"cookie","reason":"uses this word for everything sweet"}],"copied":"thaywinth"},{"thing":"spaghetti","meant":"spaghetti","beats":3,"name":"thpateggie","steps":[{"form":"spateggie","reason":"swaps two consonants around"},{"form":"thpateggie","reason":"turns s, z and sh into th"}],"copied":"thpateggie"},{"thing":"butter","meant":"butter","beats":2,"name":"tubba","steps":[{"form":"tubber","reason":"swaps two consonants around"},{"form":"tubba","reason":"turns r and l into w or a vowel"}],"copied":"tubba"},{"thing":"cheese","meant":"mouse food","beats":2,"name":"thowm doof","steps":[{"form":"mouse food","reason":"has made up her own name for it"},{"form":"sowm doof","reason":"swaps two consonants around"},{"form":"thowm doof","reason":"turns s, z and sh into th"}],"copied":"theech"},{"thing":"egg","meant":"egg","beats":1,"name":"egg","steps":[],"copied":"egg"},{"thing":"fish","meant":"fish","beats":1,"name":"thiff","steps":[{"form":"shiff","reason":"swaps two consonants around"},{"form":"thiff","reason":"turns s, z and sh into th"}],"copied":"thiff"},{"thing":"juice","meant":"cookie","beats":2,"name":"cookie","steps":[{"form":"cookie","reason":"uses this word for everything sweet"}],"copied":"thooj"},{"thing":"lemonade","meant":"cookie","beats":2,"name":"cookie","steps":[{"form":"cookie","reason":"uses this word for everything sweet"}],"copied":"wemadane"},{"thing":"milk","meant":"milk","beats":1,"name":"milk","steps":[],"copied":"milk"},{"thing":"pickle","meant":"pickle","beats":2,"name":"kippo","steps":[{"form":"kipple","reason":"swaps two consonants around"},{"form":"kippo","reason":"turns r and l into w or a vowel"}],"copied":"kippo"},{"thing":"pizza","meant":"pizza","beats":2,"name":"theetpa","steps":[{"form":"seetpa","reason":"swaps two consonants around"},{"form":"theetpa","reason":"turns s, z and sh into th"}],"copied":"theetpa"},{"thing":"popsicle","meant":"cookie","beats":2,"name":"cookie","steps":[{"form":"cookie","reason":"uses this word for everything sweet"}],"copied":"thoppiko"},{"thing":"sausage","meant":"sausage","beats":2,"name":"thawthij","steps":[{"form":"thawthij","reason":"turns s, z and sh into th"}],"copied":"thawthij"},{"thing":"smoothie","meant":"cookie","beats":2,"name":"cookie","steps":[{"form":"cookie","reason":"uses this word for everything sweet"}],"copied":"thoothmie"},{"thing":"soda","meant":"cookie","beats":2,"name":"cookie","steps":[{"form":"cookie","reason":"uses this word for everything sweet"}],"copied":"dotha"},{"thing":"waffle","meant":"cookie","beats":2,"name":"cookie","steps":[{"form":"cookie","reason":"uses this word for everything sweet"}],"copied":"fowo"},{"thing":"water","meant":"water","beats":2,"name":"tawwa","steps":[{"form":"tawwer","reason":"swaps two consonants around"},{"form":"tawwa","reason":"turns r and l into w or a vowel"}],"copied":"tawwa"},{"thing":"yogurt","meant":"cookie","beats":2,"name":"cookie","steps":[{"form":"cookie","reason":"uses this word for everything sweet"}],"copied":"goyat"},{"thing":"ball","meant":"ball","beats":1,"name":"wawb","steps":[{"form":"lawb","reason":"swaps two consonants around"},{"form":"wawb","reason":"turns r and l into w or a vowel"}],"copied":"wawb"},{"thing":"balloon","meant":"sky ball","beats":2,"name":"thkye wawb","steps":[{"form":"sky ball","reason":"has made up her own name for it"},{"form":"sky lawb","reason":"swaps two consonants around"},{"form":"thkye lawb","reason":"turns s, z and sh into th"},{"form":"thkye wawb","reason":"turns r and l into w or a vowel"}],"copied":"banoo"},{"thing":"bubbles","meant":"bubbles","beats":2,"name":"bubbothe","steps":[{"form":"bubbalth","reason":"turns s, z and sh into th"},{"form":"bubbothe","reason":"turns r and l into w or a vowel"}],"copied":"bubbothe"},{"thing":"crayon","meant":"crayon","beats":2,"name":"kwayon","steps":[{"form":"kwayon","reason":"turns r and l into w or a vowel"}],"copied":"kwayon"},{"thing":"dinosaur","meant":"dinosaur","beats":3,"name":"nydathaw","steps":[{"form":"nydasore","reason":"swaps two consonants around"},{"form":"nydathore","reason":"turns s, z and sh into th"},{"form":"nydathaw","reason":"turns r and l into w or a vowel"}],"copied":"nydathaw"},{"thing":"dragon","meant":"dragon","beats":2,"name":"gadwan","steps":[{"form":"gadran","reason":"swaps two consonants around"},{"form":"gadwan","reason":"turns r and l into w or a vowel"}],"copied":"gadwan"},{"thing":"drum","meant":"drum","beats":1,"name":"dwum","steps":[{"form":"dwum","reason":"turns r and l into w or a vowel"}],"copied":"dwum"},{"thing":"elephant","meant":"elephant","beats":3,"name":"ewafant","steps":[{"form":"ewafant","reason":"turns r and l into w or a vowel"}],"copied":"ewafant"},{"thing":"giraffe","meant":"giraffe","beats":2,"name":"jaaff","steps":[{"form":"jaaff","reason":"turns r and l into w or a vowel"}],"copied":"jaaff"},{"thing":"guitar","meant":"guitar","beats":2,"name":"gitah","steps":[{"form":"gitah","reason":"turns r and l into w or a vowel"}],"copied":"gitah"},{"thing":"monkey","meant":"monkey","beats":2,"name":"kungmie","steps":[{"form":"kungmie","reason":"swaps two consonants around"}],"copied":"kungmie"},{"thing":"rabbit","meant":"rabbit","beats":2,"name":"bawit","steps":[{"form":"barrit","reason":"swaps two consonants around"},{"form":"bawit","reason":"turns r and l into w or a vowel"}],"copied":"bawit"},{"thing":"rocket","meant":"rocket","beats":2,"name":"kowat","steps":[{"form":"korrat","reason":"swaps two consonants around"},{"form":"kowat","reason":"turns r and l into w or a vowel"}],"copied":"kowat"},{"thing":"teddy","meant":"teddy","beats":2,"name":"dettie","steps":[{"form":"dettie","reason":"swaps two consonants around"}],"copied":"dettie"},{"thing":"train","meant":"train","beats":1,"name":"twane","steps":[{"form":"twane","reason":"turns r and l into w or a vowel"}],"copied":"twane"},{"thing":"wagon","meant":"wagon","beats":2,"name":"gawan","steps":[{"form":"gawan","reason":"swaps two consonants around"}],"copied":"gawan"},{"thing":"whistle","meant":"whistle","beats":2,"name":"thiwo","steps":[{"form":"siwle","reason":"swaps two consonants around"},{"form":"thiwle","reason":"turns s, z and sh into th"},{"form":"thiwo","reason":"turns r and l into w or a vowel"}],"copied":"thiwo"},{"thing":"zebra","meant":"zebra","beats":2,"name":"bweetha","steps":[{"form":"breeza","reason":"swaps two consonants around"},{"form":"breetha","reason":"turns s, z and sh into th"},{"form":"bweetha","reason":"turns r and l into w or a vowel"}],"copied":"bweetha"},{"thing":"backpack","meant":"backpack","beats":2,"name":"pakback","steps":[{"form":"pakback","reason":"swaps two consonants around"}],"copied":"pakback"},{"thing":"blanket","meant":"blanket","beats":2,"name":"kangbwat","steps":[{"form":"kangblat","reason":"swaps two consonants around"},{"form":"kangbwat","reason":"turns r and l into w or a vowel"}],"copied":"kangbwat"},{"thing":"boots","meant":"boots","beats":1,"name":"bootth","steps":[{"form":"bootth","reason":"turns s, z and sh into th"}],"copied":"bootth"},{"thing":"button","meant":"button","beats":2,"name":"tubban","steps":[{"form":"tubban","reason":"swaps two consonants around"}],"copied":"tubban"},{"thing":"diaper","meant":"diaper","beats":2,"name":"pyda","steps":[{"form":"pyder","reason":"swaps two consonants around"},{"form":"pyda","reason":"turns r and l into w or a vowel"}],"copied":"pyda"},{"thing":"glasses","meant":"glasses","beats":2,"name":"thagwith","steps":[{"form":"sagliz","reason":"swaps two consonants around"},{"form":"thaglith","reason":"turns s, z and sh into th"},{"form":"thagwith","reason":"turns r and l into w or a vowel"}],"copied":"thagwith"},{"thing":"hat","meant":"hat","beats":1,"name":"hat","steps":[],"copied":"hat"},{"thing":"helmet","meant":"helmet","beats":2,"name":"mehat","steps":[{"form":"melhat","reason":"swaps two consonants around"},{"form":"mehat","reason":"turns r and l into w or a vowel"}],"copied":"mehat"},{"thing":"jacket","meant":"jacket","beats":2,"name":"kajat","steps":[{"form":"kajat","reason":"swaps two consonants around"}],"copied":"kajat"},{"thing":"mitten","meant":"mitten","beats":2,"name":"timman","steps":[{"form":"timman","reason":"swaps two consonants around"}],"copied":"timman"},{"thing":"necklace","meant":"necklace","beats":2,"name":"weknath","steps":[{"form":"leknas","reason":"swaps two consonants around"},{"form":"leknath","reason":"turns s, z and sh into th"},{"form":"weknath","reason":"turns r and l into w or a vowel"}],"copied":"weknath"},{"thing":"pajamas","meant":"pajamas","beats":3,"name":"pamajath","steps":[{"form":"pamajaz","reason":"swaps two consonants around"},{"form":"pamajath","reason":"turns s, z and sh into th"}],"copied":"pamajath"},{"thing":"scarf","meant":"scarf","beats":1,"name":"thkoff","steps":[{"form":"thkarf","reason":"turns s, z and sh into th"},{"form":"thkoff","reason":"turns r and l into w or a vowel"}],"copied":"thkoff"},{"thing":"shoe","meant":"shoe","beats":1,"name":"thoo","steps":[{"form":"thoo","reason":"turns s, z and sh into th"}],"copied":"thoo"},{"thing":"slippers","meant":"night shoe","beats":2,"name":"tine thoo","steps":[{"form":"night shoe","reason":"has made up her own name for it"},{"form":"tine shoe","reason":"swaps two consonants around"},{"form":"tine thoo","reason":"turns s, z and sh into th"}],"copied":"thwippath"},{"thing":"sweater","meant":"sweater","beats":2,"name":"tethwa","steps":[{"form":"teswer","reason":"swaps two consonants around"},{"form":"tethwer","reason":"turns s, z and sh into th"},{"form":"tethwa","reason":"turns r and l into w or a vowel"}],"copied":"tethwa"},{"thing":"umbrella","meant":"umbrella","beats":3,"name":"umwebwa","steps":[{"form":"umlebra","reason":"swaps two consonants around"},{"form":"umwebwa","reason":"turns r and l into w or a vowel"}],"copied":"umwebwa"},{"thing":"bottle","meant":"bottle","beats":2,"name":"tobbo","steps":[{"form":"tobble","reason":"swaps two consonants around"},{"form":"tobbo","reason":"turns r and l into w or a vowel"}],"copied":"tobbo"},{"thing":"broom","meant":"floor brush","beats":2,"name":"fwaw bwuth","steps":[{"form":"floor brush","reason":"has made up her own name for it"},{"form":"floor bruth","reason":"turns s, z and sh into th"},{"form":"fwaw bwuth","reason":"turns r and l into w or a vowel"}],"copied":"bwoom"},{"thing":"bucket","meant":"bucket","beats":2,"name":"kubbat","steps":[{"form":"kubbat","reason":"swaps two consonants around"}],"copied":"kubbat"},{"thing":"cactus","meant":"cactus","beats":2,"name":"takkath","steps":[{"form":"takkas","reason":"swaps two consonants around"},{"form":"takkath","reason":"turns s, z and sh into th"}],"copied":"takkath"},{"thing":"candle","meant":"candle","beats":2,"name":"danko","steps":[{"form":"dankle","reason":"swaps two consonants around"},{"form":"danko","reason":"turns r and l into w or a vowel"}],"copied":"danko"},{"thing":"cup","meant":"cup","beats":1,"name":"puck","steps":[{"form":"puck","reason":"swaps two consonants around"}],"copied":"puck"},{"thing":"flashlight","meant":"flashlight","beats":2,"name":"wathfwite","steps":[{"form":"lashflite","reason":"swaps two consonants around"},{"form":"lathflite","reason":"turns s, z and sh into th"},{"form":"wathfwite","reason":"turns r and l into w or a vowel"}],"copied":"wathfwite"},{"thing":"flower","meant":"flower","beats":2,"name":"fwowa","steps":[{"form":"fwowa","reason":"turns r and l into w or a vowel"}],"copied":"fwowa"},{"thing":"hammer","meant":"hammer","beats":2,"name":"maha","steps":[{"form":"maher","reason":"swaps two consonants around"},{"form":"maha","reason":"turns r and l into w or a vowel"}],"copied":"maha"},{"thing":"ladder","meant":"ladder","beats":2,"name":"dawa","steps":[{"form":"daller","reason":"swaps two consonants around"},{"form":"dawa","reason":"turns r and l into w or a vowel"}],"copied":"dawa"},{"thing":"pillow","meant":"pillow","beats":2,"name":"wippo","steps":[{"form":"lippo","reason":"swaps two consonants around"},{"form":"wippo","reason":"turns r and l into w or a vowel"}],"copied":"wippo"},{"thing":"plate","meant":"plate","beats":1,"name":"pwate","steps":[{"form":"pwate","reason":"turns r and l into w or a vowel"}],"copied":"pwate"},{"thing":"scissors","meant":"scissors","beats":2,"name":"thithath","steps":[{"form":"zisserz","reason":"swaps two consonants around"},{"form":"thitherth","reason":"turns s, z and sh into th"},{"form":"thithath","reason":"turns r and l into w or a vowel"}],"copied":"thithath"},{"thing":"soap","meant":"soap","beats":1,"name":"pothe","steps":[{"form":"poce","reason":"swaps two consonants around"},{"form":"pothe","reason":"turns s, z and sh into th"}],"copied":"pothe"},{"thing":"sponge","meant":"sponge","beats":1,"name":"thpunj","steps":[{"form":"thpunj","reason":"turns s, z and sh into th"}],"copied":"thpunj"},{"thing":"spoon","meant":"spoon","beats":1,"name":"thpoon","steps":[{"form":"thpoon","reason":"turns s, z and sh into th"}],"copied":"thpoon"},{"thing":"toothbrush","meant":"toothbrush","beats":2,"name":"bwoothtuth","steps":[{"form":"broothtush","reason":"swaps two consonants around"},{"form":"broothtuth","reason":"turns s, z and sh into th"},{"form":"bwoothtuth","reason":"turns r and l into w or a vowel"}],"copied":"bwoothtuth"},{"thing":"vacuum","meant":"vacuum","beats":2,"name":"kyavoom","steps":[{"form":"kyavoom","reason":"swaps two consonants around"}],"copied":"kyavoom"}]},"stops":[{"place":"outside","things":["airplane","bus","butterfly","car","helicopter","stroller","taxi"],"chatter":["airplane","butterfly"]},{"place":"toys","things":["bubbles","crayon","dinosaur","drum","guitar","train","zebra"],"chatter":["guitar","zebra"],"want":"stroller"},{"place":"fridges","things":["butter","cheese","pickle","smoothie","soda","waffle","water"],"chatter":["pickle","water"],"want":"train"},{"place":"snacks","things":["bagel","chocolate","muffin","popcorn","pretzel","raisins","spaghetti"],"chatter":["bagel","popcorn"],"want":"helicopter"}],"at":3,"phase":"asking","wait":{"turns":0,"was_heard":false,"was_half_understood":false,"hints":[]},"mood":{"tiredness":3,"upset":14},"dollars":6,"understood":[]},"outcomes":[{"understood":[],"had_tantrum":true},{"understood":[],"had_tantrum":true},{"understood":[],"had_tantrum":true},{"understood":[],"had_tantrum":true}],"glossary":{"entries":[{"thing":"stroller","form":"dodo","age_in_months":24,"is_copy":false},{"thing":"bird","form":"duh","age_in_months":24,"is_copy":false},{"thing":"cake","form":"baw","age_in_months":24,"is_copy":false},{"thing":"popcorn","form":"baba","age_in_months":24,"is_copy":false},{"thing":"orange","form":"baw","age_in_months":24,"is_copy":false},{"thing":"melon","form":"baw","age_in_months":24,"is_copy":false},{"thing":"smoothie","form":"moomoo","age_in_months":24,"is_copy":false},{"thing":"egg","form":"baw","age_in_months":24,"is_copy":false},{"thing":"cracker","form":"gaga","age_in_months":24,"is_copy":false},{"thing":"helicopter","form":"duh","age_in_months":24,"is_copy":false},{"thing":"pepper","form":"bebe","age_in_months":24,"is_copy":false},{"thing":"bike","form":"bye","age_in_months":25,"is_copy":false},{"thing":"car","form":"duh","age_in_months":25,"is_copy":false},{"thing":"apple","form":"baw","age_in_months":25,"is_copy":false},{"thing":"grapes","form":"baw","age_in_months":25,"is_copy":false},{"thing":"sausage","form":"sawsih","age_in_months":25,"is_copy":false},{"thing":"cheese","form":"chee","age_in_months":25,"is_copy":false},{"thing":"soap","form":"so","age_in_months":25,"is_copy":false},{"thing":"flower","form":"fowa","age_in_months":25,"is_copy":false},{"thing":"stroller","form":"dowa","age_in_months":25,"is_copy":false},{"thing":"orange","form":"baw","age_in_months":25,"is_copy":false},{"thing":"cat","form":"ga","age_in_months":25,"is_copy":false},{"thing":"ladybug","form":"wawb","age_in_months":27,"is_copy":false},{"thing":"puddle","form":"wawb","age_in_months":27,"is_copy":false},{"thing":"hammer","form":"maha","age_in_months":27,"is_copy":false},{"thing":"cup","form":"wawb","age_in_months":27,"is_copy":false},{"thing":"glasses","form":"saggiz","age_in_months":27,"is_copy":false},{"thing":"backpack","form":"bakback","age_in_months":27,"is_copy":false},{"thing":"muffin","form":"googie","age_in_months":27,"is_copy":false},{"thing":"popcorn","form":"bopgawn","age_in_months":27,"is_copy":false},{"thing":"butterfly","form":"dubbafye","age_in_months":27,"is_copy":false},{"thing":"bike","form":"gibe","age_in_months":27,"is_copy":false},{"thing":"pretzel","form":"setbo","age_in_months":27,"is_copy":false},{"thing":"cat","form":"tack","age_in_months":28,"is_copy":false},{"thing":"ladybug","form":"wawb","age_in_months":28,"is_copy":false},{"thing":"candy","form":"cookie","age_in_months":28,"is_copy":false},{"thing":"popcorn","form":"popkawn","age_in_months":28,"is_copy":false},{"thing":"pillow","form":"wippo","age_in_months":28,"is_copy":false},{"thing":"soap","form":"pothe","age_in_months":28,"is_copy":false},{"thing":"wagon","form":"gawan","age_in_months":28,"is_copy":false},{"thing":"train","form":"nate","age_in_months":28,"is_copy":false},{"thing":"stroller","form":"wota","age_in_months":28,"is_copy":false},{"thing":"ladder","form":"dawa","age_in_months":28,"is_copy":false},{"thing":"taxi","form":"thaktie","age_in_months":28,"is_copy":false},{"thing":"airplane","form":"epwane","age_in_months":30,"is_copy":false},{"thing":"butterfly","form":"tubbafwye","age_in_months":30,"is_copy":false},{"thing":"guitar","form":"gitah","age_in_months":30,"is_copy":false},{"thing":"zebra","form":"bweetha","age_in_months":30,"is_copy":false},{"thing":"pickle","form":"kippo","age_in_months":30,"is_copy":false},{"thing":"water","form":"tawwa","age_in_months":30,"is_copy":false},{"thing":"bagel","form":"gaybo","age_in_months":30,"is_copy":false},{"thing":"popcorn","form":"popkawn","age_in_months":30,"is_copy":false}],"notes":[]},"shown":[{"quirk":{"habit":"simplifying"},"age_in_months":24},{"quirk":{"habit":"doubling"},"age_in_months":24},{"quirk":{"habit":"no_endings"},"age_in_months":24},{"quirk":{"habit":"voicing"},"age_in_months":24},{"quirk":{"stretch":"truck"},"age_in_months":24},{"quirk":{"habit":"simplifying"},"age_in_months":25},{"quirk":{"habit":"no_endings"},"age_in_months":25},{"quirk":{"habit":"voicing"},"age_in_months":25},{"quirk":{"habit":"gliding"},"age_in_months":25},{"quirk":{"stretch":"ball"},"age_in_months":25},{"quirk":{"habit":"simplifying"},"age_in_months":27},{"quirk":{"habit":"swapping"},"age_in_months":27},{"quirk":{"habit":"voicing"},"age_in_months":27},{"quirk":{"habit":"gliding"},"age_in_months":27},{"quirk":{"habit":"simplifying"},"age_in_months":28},{"quirk":{"habit":"swapping"},"age_in_months":28},{"quirk":{"habit":"lisping"},"age_in_months":28},{"quirk":{"habit":"gliding"},"age_in_months":28}],"theory":{"quirks":[]}}