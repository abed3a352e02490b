{"seed":31,"child":{"name":"Rosa","gaga":"chocolate","stages":[{"habits":["harmony","doubling","backing","voicing"],"stretches":["car","hat"],"nicknamed":[]},{"habits":["harmony","backing","voicing","gliding"],"stretches":["car","hat"],"nicknamed":[]},{"habits":["backing","voicing","gliding","diminutive"],"stretches":["hat","truck"],"nicknamed":[]},{"habits":["backing","gliding","diminutive","no_beginning"],"stretches":["hat","truck"],"nicknamed":[]},{"habits":["backing","gliding","diminutive"],"stretches":["truck"],"nicknamed":["squirrel","vacuum","cucumber","broccoli","bucket","popsicle","honey"]},{"habits":["gliding","diminutive","fronting"],"stretches":["truck"],"nicknamed":["squirrel","vacuum","cucumber","broccoli","bucket","popsicle","honey","mitten","moon","waffle","boots","lollipop","motorcycle","onion"]},{"habits":["gliding","fronting","swapping"],"stretches":[],"nicknamed":["squirrel","vacuum","cucumber","broccoli","bucket","popsicle","honey","mitten","moon","waffle","boots","lollipop","motorcycle","onion","cheese","helicopter","coffee","puddle","egg","giraffe","helmet"]},{"habits":["gliding","swapping"],"stretches":[],"nicknamed":["squirrel","vacuum","cucumber","broccoli","bucket","popsicle","honey","mitten","moon","waffle","boots","lollipop","motorcycle","onion","cheese","helicopter","coffee","puddle","egg","giraffe","helmet","grapes","bubbles","candle","umbrella","slippers","zebra","cactus"]}]},"index":1,"trip":{"speech":{"stet_version":2,"terms":[{"thing":"airplane","meant":"airplane","beats":2,"name":"bebwane","steps":[{"form":"pairplane","reason":"lets a later k, g, p, b or m take over the start"},{"form":"bairblane","reason":"turns p, t and k into b, d and g before a vowel"},{"form":"bebwane","reason":"turns r and l into w or a vowel"}],"copied":"bebwane"},{"thing":"bike","meant":"car","beats":1,"name":"gah","steps":[{"form":"car","reason":"uses this word for everything on wheels"},{"form":"gar","reason":"turns p, t and k into b, d and g before a vowel"},{"form":"gah","reason":"turns r and l into w or a vowel"}],"copied":"bike"},{"thing":"bird","meant":"bird","beats":1,"name":"bud","steps":[{"form":"bud","reason":"turns r and l into w or a vowel"}],"copied":"bud"},{"thing":"bus","meant":"car","beats":1,"name":"gah","steps":[{"form":"car","reason":"uses this word for everything on wheels"},{"form":"gar","reason":"turns p, t and k into b, d and g before a vowel"},{"form":"gah","reason":"turns r and l into w or a vowel"}],"copied":"bus"},{"thing":"butterfly","meant":"butterfly","beats":3,"name":"buckafwye","steps":[{"form":"buckerflye","reason":"turns t and d into k and g before a vowel"},{"form":"buckafwye","reason":"turns r and l into w or a vowel"}],"copied":"buckafwye"},{"thing":"car","meant":"car","beats":1,"name":"gah","steps":[{"form":"gar","reason":"turns p, t and k into b, d and g before a vowel"},{"form":"gah","reason":"turns r and l into w or a vowel"}],"copied":"gah"},{"thing":"cat","meant":"cat","beats":1,"name":"gat","steps":[{"form":"gat","reason":"turns p, t and k into b, d and g before a vowel"}],"copied":"gat"},{"thing":"dog","meant":"dog","beats":1,"name":"gog","steps":[{"form":"gog","reason":"lets a later k, g, p, b or m take over the start"}],"copied":"gog"},{"thing":"helicopter","meant":"helicopter","beats":4,"name":"hewagopga","steps":[{"form":"hellakopker","reason":"turns t and d into k and g before a vowel"},{"form":"hellagopger","reason":"turns p, t and k into b, d and g before a vowel"},{"form":"hewagopga","reason":"turns r and l into w or a vowel"}],"copied":"hewagopga"},{"thing":"ladybug","meant":"ladybug","beats":3,"name":"waygeebug","steps":[{"form":"laygeebug","reason":"turns t and d into k and g before a vowel"},{"form":"waygeebug","reason":"turns r and l into w or a vowel"}],"copied":"waygeebug"},{"thing":"moon","meant":"moon","beats":1,"name":"moon","steps":[],"copied":"moon"},{"thing":"motorcycle","meant":"car","beats":1,"name":"gah","steps":[{"form":"car","reason":"uses this word for everything on wheels"},{"form":"gar","reason":"turns p, t and k into b, d and g before a vowel"},{"form":"gah","reason":"turns r and l into w or a vowel"}],"copied":"mogasygo"},{"thing":"puddle","meant":"puddle","beats":2,"name":"buggo","steps":[{"form":"puggle","reason":"turns t and d into k and g before a vowel"},{"form":"buggle","reason":"turns p, t and k into b, d and g before a vowel"},{"form":"buggo","reason":"turns r and l into w or a vowel"}],"copied":"buggo"},{"thing":"squirrel","meant":"squirrel","beats":2,"name":"skwuo","steps":[{"form":"skwuo","reason":"turns r and l into w or a vowel"}],"copied":"skwuo"},{"thing":"stroller","meant":"car","beats":1,"name":"gah","steps":[{"form":"car","reason":"uses this word for everything on wheels"},{"form":"gar","reason":"turns p, t and k into b, d and g before a vowel"},{"form":"gah","reason":"turns r and l into w or a vowel"}],"copied":"skwowa"},{"thing":"taxi","meant":"car","beats":1,"name":"gah","steps":[{"form":"car","reason":"uses this word for everything on wheels"},{"form":"gar","reason":"turns p, t and k into b, d and g before a vowel"},{"form":"gah","reason":"turns r and l into w or a vowel"}],"copied":"gaksie"},{"thing":"truck","meant":"car","beats":1,"name":"gah","steps":[{"form":"car","reason":"uses this word for everything on wheels"},{"form":"gar","reason":"turns p, t and k into b, d and g before a vowel"},{"form":"gah","reason":"turns r and l into w or a vowel"}],"copied":"gwuck"},{"thing":"apple","meant":"apple","beats":2,"name":"babbo","steps":[{"form":"papple","reason":"lets a later k, g, p, b or m take over the start"},{"form":"babble","reason":"turns p, t and k into b, d and g before a vowel"},{"form":"babbo","reason":"turns r and l into w or a vowel"}],"copied":"babbo"},{"thing":"avocado","meant":"avocado","beats":4,"name":"avagoggo","steps":[{"form":"avakoggo","reason":"turns t and d into k and g before a vowel"},{"form":"avagoggo","reason":"turns p, t and k into b, d and g before a vowel"}],"copied":"avagoggo"},{"thing":"banana","meant":"banana","beats":3,"name":"banana","steps":[],"copied":"banana"},{"thing":"broccoli","meant":"broccoli","beats":3,"name":"broggalie","steps":[{"form":"broggalie","reason":"turns p, t and k into b, d and g before a vowel"}],"copied":"broggalie"},{"thing":"cabbage","meant":"cabbage","beats":2,"name":"babbij","steps":[{"form":"babbij","reason":"lets a later k, g, p, b or m take over the start"}],"copied":"babbij"},{"thing":"carrot","meant":"carrot","beats":2,"name":"gawat","steps":[{"form":"garrat","reason":"turns p, t and k into b, d and g before a vowel"},{"form":"gawat","reason":"turns r and l into w or a vowel"}],"copied":"gawat"},{"thing":"cucumber","meant":"cucumber","beats":3,"name":"googumba","steps":[{"form":"kookumber","reason":"lets a later k, g, p, b or m take over the start"},{"form":"googumber","reason":"turns p, t and k into b, d and g before a vowel"},{"form":"googumba","reason":"turns r and l into w or a vowel"}],"copied":"googumba"},{"thing":"grapes","meant":"grapes","beats":1,"name":"bayps","steps":[{"form":"payps","reason":"lets a later k, g, p, b or m take over the start"},{"form":"bayps","reason":"turns p, t and k into b, d and g before a vowel"}],"copied":"bayps"},{"thing":"lemon","meant":"lemon","beats":2,"name":"memman","steps":[{"form":"memman","reason":"lets a later k, g, p, b or m take over the start"}],"copied":"memman"},{"thing":"melon","meant":"melon","beats":2,"name":"mewan","steps":[{"form":"mewan","reason":"turns r and l into w or a vowel"}],"copied":"mewan"},{"thing":"onion","meant":"onion","beats":2,"name":"onion","steps":[],"copied":"onion"},{"thing":"orange","meant":"orange","beats":2,"name":"owinj","steps":[{"form":"owinj","reason":"turns r and l into w or a vowel"}],"copied":"owinj"},{"thing":"pepper","meant":"pepper","beats":2,"name":"bebba","steps":[{"form":"bebber","reason":"turns p, t and k into b, d and g before a vowel"},{"form":"bebba","reason":"turns r and l into w or a vowel"}],"copied":"bebba"},{"thing":"pineapple","meant":"pineapple","beats":3,"name":"bynabo","steps":[{"form":"bynable","reason":"turns p, t and k into b, d and g before a vowel"},{"form":"bynabo","reason":"turns r and l into w or a vowel"}],"copied":"bynabo"},{"thing":"potato","meant":"potato","beats":3,"name":"bagaygo","steps":[{"form":"pakayko","reason":"turns t and d into k and g before a vowel"},{"form":"bagaygo","reason":"turns p, t and k into b, d and g before a vowel"}],"copied":"bagaygo"},{"thing":"strawberry","meant":"strawberry","beats":3,"name":"bawbewie","steps":[{"form":"bawberie","reason":"lets a later k, g, p, b or m take over the start"},{"form":"bawbewie","reason":"turns r and l into w or a vowel"}],"copied":"bawbewie"},{"thing":"tomato","meant":"tomato","beats":3,"name":"gamaygo","steps":[{"form":"kamayko","reason":"turns t and d into k and g before a vowel"},{"form":"gamaygo","reason":"turns p, t and k into b, d and g before a vowel"}],"copied":"gamaygo"},{"thing":"bagel","meant":"bagel","beats":2,"name":"baygo","steps":[{"form":"baygo","reason":"turns r and l into w or a vowel"}],"copied":"baygo"},{"thing":"bread","meant":"bread","beats":1,"name":"bwed","steps":[{"form":"bwed","reason":"turns r and l into w or a vowel"}],"copied":"bwed"},{"thing":"cake","meant":"cake","beats":1,"name":"gake","steps":[{"form":"gake","reason":"turns p, t and k into b, d and g before a vowel"}],"copied":"gake"},{"thing":"candy","meant":"candy","beats":2,"name":"gangie","steps":[{"form":"kangie","reason":"turns t and d into k and g before a vowel"},{"form":"gangie","reason":"turns p, t and k into b, d and g before a vowel"}],"copied":"gangie"},{"thing":"cereal","meant":"cereal","beats":3,"name":"seeweeo","steps":[{"form":"seeweeo","reason":"turns r and l into w or a vowel"}],"copied":"seeweeo"},{"thing":"chocolate","meant":"chocolate","beats":2,"name":"gokwat","steps":[{"form":"koklat","reason":"lets a later k, g, p, b or m take over the start"},{"form":"goklat","reason":"turns p, t and k into b, d and g before a vowel"},{"form":"gokwat","reason":"turns r and l into w or a vowel"}],"copied":"gokwat"},{"thing":"coffee","meant":"coffee","beats":2,"name":"goffie","steps":[{"form":"goffie","reason":"turns p, t and k into b, d and g before a vowel"}],"copied":"goffie"},{"thing":"cookie","meant":"cookie","beats":2,"name":"googie","steps":[{"form":"googie","reason":"turns p, t and k into b, d and g before a vowel"}],"copied":"googie"},{"thing":"cracker","meant":"cracker","beats":2,"name":"gaga","steps":[{"form":"kacker","reason":"lets a later k, g, p, b or m take over the start"},{"form":"gagger","reason":"turns p, t and k into b, d and g before a vowel"},{"form":"gaga","reason":"turns r and l into w or a vowel"}],"copied":"gaga"},{"thing":"donut","meant":"donut","beats":2,"name":"gonut","steps":[{"form":"gonut","reason":"turns t and d into k and g before a vowel"}],"copied":"gonut"},{"thing":"honey","meant":"honey","beats":2,"name":"honey","steps":[],"copied":"honey"},{"thing":"lollipop","meant":"lollipop","beats":3,"name":"woweebop","steps":[{"form":"lolleebop","reason":"turns p, t and k into b, d and g before a vowel"},{"form":"woweebop","reason":"turns r and l into w or a vowel"}],"copied":"woweebop"},{"thing":"muffin","meant":"muffin","beats":2,"name":"muffin","steps":[],"copied":"muffin"},{"thing":"popcorn","meant":"popcorn","beats":2,"name":"bopgawn","steps":[{"form":"bopgorn","reason":"turns p, t and k into b, d and g before a vowel"},{"form":"bopgawn","reason":"turns r and l into w or a vowel"}],"copied":"bopgawn"},{"thing":"pretzel","meant":"pretzel","beats":2,"name":"bwetso","steps":[{"form":"bretsle","reason":"turns p, t and k into b, d and g before a vowel"},{"form":"bwetso","reason":"turns r and l into w or a vowel"}],"copied":"bwetso"},{"thing":"raisins","meant":"raisins","beats":2,"name":"wayzinz","steps":[{"form":"wayzinz","reason":"turns r and l into w or a vowel"}],"copied":"wayzinz"},{"thing":"spaghetti","meant":"spaghetti","beats":3,"name":"spageggie","steps":[{"form":"spageckie","reason":"turns t and d into k and g before a vowel"},{"form":"spageggie","reason":"turns p, t and k into b, d and g before a vowel"}],"copied":"spageggie"},{"thing":"butter","meant":"butter","beats":2,"name":"bucka","steps":[{"form":"bucker","reason":"turns t and d into k and g before a vowel"},{"form":"bucka","reason":"turns r and l into w or a vowel"}],"copied":"bucka"},{"thing":"cheese","meant":"cheese","beats":1,"name":"cheese","steps":[],"copied":"cheese"},{"thing":"egg","meant":"egg","beats":1,"name":"geg","steps":[{"form":"geg","reason":"lets a later k, g, p, b or m take over the start"}],"copied":"geg"},{"thing":"fish","meant":"fish","beats":1,"name":"fish","steps":[],"copied":"fish"},{"thing":"juice","meant":"juice","beats":1,"name":"juice","steps":[],"copied":"juice"},{"thing":"lemonade","meant":"lemonade","beats":3,"name":"wemanade","steps":[{"form":"wemanade","reason":"turns r and l into w or a vowel"}],"copied":"wemanade"},{"thing":"milk","meant":"milk","beats":1,"name":"milk","steps":[],"copied":"milk"},{"thing":"pickle","meant":"pickle","beats":2,"name":"biggo","steps":[{"form":"biggle","reason":"turns p, t and k into b, d and g before a vowel"},{"form":"biggo","reason":"turns r and l into w or a vowel"}],"copied":"biggo"},{"thing":"pizza","meant":"pizza","beats":2,"name":"beetsa","steps":[{"form":"beetsa","reason":"turns p, t and k into b, d and g before a vowel"}],"copied":"beetsa"},{"thing":"popsicle","meant":"popsicle","beats":3,"name":"bopsigo","steps":[{"form":"bopsigle","reason":"turns p, t and k into b, d and g before a vowel"},{"form":"bopsigo","reason":"turns r and l into w or a vowel"}],"copied":"bopsigo"},{"thing":"sausage","meant":"sausage","beats":2,"name":"sausage","steps":[],"copied":"sausage"},{"thing":"smoothie","meant":"smoothie","beats":2,"name":"smoothie","steps":[],"copied":"smoothie"},{"thing":"soda","meant":"soda","beats":2,"name":"soga","steps":[{"form":"soga","reason":"turns t and d into k and g before a vowel"}],"copied":"soga"},{"thing":"waffle","meant":"waffle","beats":2,"name":"woffo","steps":[{"form":"woffo","reason":"turns r and l into w or a vowel"}],"copied":"woffo"},{"thing":"water","meant":"water","beats":2,"name":"wawga","steps":[{"form":"wawker","reason":"turns t and d into k and g before a vowel"},{"form":"wawger","reason":"turns p, t and k into b, d and g before a vowel"},{"form":"wawga","reason":"turns r and l into w or a vowel"}],"copied":"wawga"},{"thing":"yogurt","meant":"yogurt","beats":2,"name":"gogat","steps":[{"form":"gogert","reason":"lets a later k, g, p, b or m take over the start"},{"form":"gogat","reason":"turns r and l into w or a vowel"}],"copied":"gogat"},{"thing":"ball","meant":"ball","beats":1,"name":"baw","steps":[{"form":"baw","reason":"turns r and l into w or a vowel"}],"copied":"baw"},{"thing":"balloon","meant":"balloon","beats":2,"name":"bawoon","steps":[{"form":"bawoon","reason":"turns r and l into w or a vowel"}],"copied":"bawoon"},{"thing":"bubbles","meant":"bubbles","beats":2,"name":"bubboze","steps":[{"form":"bubboze","reason":"turns r and l into w or a vowel"}],"copied":"bubboze"},{"thing":"crayon","meant":"crayon","beats":2,"name":"gwayon","steps":[{"form":"grayon","reason":"turns p, t and k into b, d and g before a vowel"},{"form":"gwayon","reason":"turns r and l into w or a vowel"}],"copied":"gwayon"},{"thing":"dinosaur","meant":"dinosaur","beats":3,"name":"gynasaw","steps":[{"form":"gynasore","reason":"turns t and d into k and g before a vowel"},{"form":"gynasaw","reason":"turns r and l into w or a vowel"}],"copied":"gynasaw"},{"thing":"dragon","meant":"dragon","beats":2,"name":"gaggan","steps":[{"form":"gaggan","reason":"lets a later k, g, p, b or m take over the start"}],"copied":"gaggan"},{"thing":"drum","meant":"drum","beats":1,"name":"mum","steps":[{"form":"mum","reason":"lets a later k, g, p, b or m take over the start"}],"copied":"mum"},{"thing":"elephant","meant":"elephant","beats":3,"name":"ewafant","steps":[{"form":"ewafant","reason":"turns r and l into w or a vowel"}],"copied":"ewafant"},{"thing":"giraffe","meant":"giraffe","beats":2,"name":"jaaff","steps":[{"form":"jaaff","reason":"turns r and l into w or a vowel"}],"copied":"jaaff"},{"thing":"guitar","meant":"guitar","beats":2,"name":"gigah","steps":[{"form":"gikar","reason":"turns t and d into k and g before a vowel"},{"form":"gigar","reason":"turns p, t and k into b, d and g before a vowel"},{"form":"gigah","reason":"turns r and l into w or a vowel"}],"copied":"gigah"},{"thing":"monkey","meant":"monkey","beats":2,"name":"munggie","steps":[{"form":"munggie","reason":"turns p, t and k into b, d and g before a vowel"}],"copied":"munggie"},{"thing":"rabbit","meant":"rabbit","beats":2,"name":"babbit","steps":[{"form":"babbit","reason":"lets a later k, g, p, b or m take over the start"}],"copied":"babbit"},{"thing":"rocket","meant":"rocket","beats":2,"name":"roggat","steps":[{"form":"roggat","reason":"turns p, t and k into b, d and g before a vowel"}],"copied":"roggat"},{"thing":"teddy","meant":"teddy","beats":2,"name":"geggie","steps":[{"form":"keggie","reason":"turns t and d into k and g before a vowel"},{"form":"geggie","reason":"turns p, t and k into b, d and g before a vowel"}],"copied":"geggie"},{"thing":"train","meant":"car","beats":1,"name":"gah","steps":[{"form":"car","reason":"uses this word for everything on wheels"},{"form":"gar","reason":"turns p, t and k into b, d and g before a vowel"},{"form":"gah","reason":"turns r and l into w or a vowel"}],"copied":"gwane"},{"thing":"wagon","meant":"car","beats":1,"name":"gah","steps":[{"form":"car","reason":"uses this word for everything on wheels"},{"form":"gar","reason":"turns p, t and k into b, d and g before a vowel"},{"form":"gah","reason":"turns r and l into w or a vowel"}],"copied":"gaggan"},{"thing":"whistle","meant":"whistle","beats":2,"name":"wisso","steps":[{"form":"wisso","reason":"turns r and l into w or a vowel"}],"copied":"wisso"},{"thing":"zebra","meant":"zebra","beats":2,"name":"beebwa","steps":[{"form":"beebra","reason":"lets a later k, g, p, b or m take over the start"},{"form":"beebwa","reason":"turns r and l into w or a vowel"}],"copied":"beebwa"},{"thing":"backpack","meant":"hat","beats":1,"name":"hat","steps":[{"form":"hat","reason":"uses this word for everything you can wear"}],"copied":"bakback"},{"thing":"blanket","meant":"blanket","beats":2,"name":"bwanggat","steps":[{"form":"blanggat","reason":"turns p, t and k into b, d and g before a vowel"},{"form":"bwanggat","reason":"turns r and l into w or a vowel"}],"copied":"bwanggat"},{"thing":"boots","meant":"hat","beats":1,"name":"hat","steps":[{"form":"hat","reason":"uses this word for everything you can wear"}],"copied":"boots"},{"thing":"button","meant":"button","beats":2,"name":"buggan","steps":[{"form":"buckan","reason":"turns t and d into k and g before a vowel"},{"form":"buggan","reason":"turns p, t and k into b, d and g before a vowel"}],"copied":"buggan"},{"thing":"diaper","meant":"hat","beats":1,"name":"hat","steps":[{"form":"hat","reason":"uses this word for everything you can wear"}],"copied":"byba"},{"thing":"glasses","meant":"hat","beats":1,"name":"hat","steps":[{"form":"hat","reason":"uses this word for everything you can wear"}],"copied":"gwassiz"},{"thing":"hat","meant":"hat","beats":1,"name":"hat","steps":[],"copied":"hat"},{"thing":"helmet","meant":"hat","beats":1,"name":"hat","steps":[{"form":"hat","reason":"uses this word for everything you can wear"}],"copied":"memmat"},{"thing":"jacket","meant":"hat","beats":1,"name":"hat","steps":[{"form":"hat","reason":"uses this word for everything you can wear"}],"copied":"gaggat"},{"thing":"mitten","meant":"hat","beats":1,"name":"hat","steps":[{"form":"hat","reason":"uses this word for everything you can wear"}],"copied":"mickan"},{"thing":"necklace","meant":"hat","beats":1,"name":"hat","steps":[{"form":"hat","reason":"uses this word for everything you can wear"}],"copied":"gekwas"},{"thing":"pajamas","meant":"hat","beats":1,"name":"hat","steps":[{"form":"hat","reason":"uses this word for everything you can wear"}],"copied":"bamammaz"},{"thing":"scarf","meant":"hat","beats":1,"name":"hat","steps":[{"form":"hat","reason":"uses this word for everything you can wear"}],"copied":"skoff"},{"thing":"shoe","meant":"hat","beats":1,"name":"hat","steps":[{"form":"hat","reason":"uses this word for everything you can wear"}],"copied":"shoe"},{"thing":"slippers","meant":"hat","beats":1,"name":"hat","steps":[{"form":"hat","reason":"uses this word for everything you can wear"}],"copied":"bibbaz"},{"thing":"sweater","meant":"hat","beats":1,"name":"hat","steps":[{"form":"hat","reason":"uses this word for everything you can wear"}],"copied":"swegga"},{"thing":"umbrella","meant":"umbrella","beats":3,"name":"umbwewa","steps":[{"form":"umbwewa","reason":"turns r and l into w or a vowel"}],"copied":"umbwewa"},{"thing":"bottle","meant":"bottle","beats":2,"name":"boggo","steps":[{"form":"bockle","reason":"turns t and d into k and g before a vowel"},{"form":"boggle","reason":"turns p, t and k into b, d and g before a vowel"},{"form":"boggo","reason":"turns r and l into w or a vowel"}],"copied":"boggo"},{"thing":"broom","meant":"broom","beats":1,"name":"bwoom","steps":[{"form":"bwoom","reason":"turns r and l into w or a vowel"}],"copied":"bwoom"},{"thing":"bucket","meant":"bucket","beats":2,"name":"buggat","steps":[{"form":"buggat","reason":"turns p, t and k into b, d and g before a vowel"}],"copied":"buggat"},{"thing":"cactus","meant":"cactus","beats":2,"name":"gakgas","steps":[{"form":"kakkas","reason":"turns t and d into k and g before a vowel"},{"form":"gakgas","reason":"turns p, t and k into b, d and g before a vowel"}],"copied":"gakgas"},{"thing":"candle","meant":"candle","beats":2,"name":"gango","steps":[{"form":"kangle","reason":"turns t and d into k and g before a vowel"},{"form":"gangle","reason":"turns p, t and k into b, d and g before a vowel"},{"form":"gango","reason":"turns r and l into w or a vowel"}],"copied":"gango"},{"thing":"cup","meant":"cup","beats":1,"name":"bup","steps":[{"form":"pup","reason":"lets a later k, g, p, b or m take over the start"},{"form":"bup","reason":"turns p, t and k into b, d and g before a vowel"}],"copied":"bup"},{"thing":"flashlight","meant":"flashlight","beats":2,"name":"fwashwite","steps":[{"form":"fwashwite","reason":"turns r and l into w or a vowel"}],"copied":"fwashwite"},{"thing":"flower","meant":"flower","beats":2,"name":"fwowa","steps":[{"form":"fwowa","reason":"turns r and l into w or a vowel"}],"copied":"fwowa"},{"thing":"hammer","meant":"hammer","beats":2,"name":"mama","steps":[{"form":"mammer","reason":"lets a later k, g, p, b or m take over the start"},{"form":"mama","reason":"turns r and l into w or a vowel"}],"copied":"mama"},{"thing":"ladder","meant":"ladder","beats":2,"name":"wagga","steps":[{"form":"lagger","reason":"turns t and d into k and g before a vowel"},{"form":"wagga","reason":"turns r and l into w or a vowel"}],"copied":"wagga"},{"thing":"pillow","meant":"pillow","beats":2,"name":"biwo","steps":[{"form":"billo","reason":"turns p, t and k into b, d and g before a vowel"},{"form":"biwo","reason":"turns r and l into w or a vowel"}],"copied":"biwo"},{"thing":"plate","meant":"plate","beats":1,"name":"bwate","steps":[{"form":"blate","reason":"turns p, t and k into b, d and g before a vowel"},{"form":"bwate","reason":"turns r and l into w or a vowel"}],"copied":"bwate"},{"thing":"scissors","meant":"scissors","beats":2,"name":"sizzaz","steps":[{"form":"sizzaz","reason":"turns r and l into w or a vowel"}],"copied":"sizzaz"},{"thing":"soap","meant":"soap","beats":1,"name":"bope","steps":[{"form":"pope","reason":"lets a later k, g, p, b or m take over the start"},{"form":"bope","reason":"turns p, t and k into b, d and g before a vowel"}],"copied":"bope"},{"thing":"sponge","meant":"sponge","beats":1,"name":"sponge","steps":[],"copied":"sponge"},{"thing":"spoon","meant":"spoon","beats":1,"name":"spoon","steps":[],"copied":"spoon"},{"thing":"toothbrush","meant":"toothbrush","beats":2,"name":"boothbwush","steps":[{"form":"boothbrush","reason":"lets a later k, g, p, b or m take over the start"},{"form":"boothbwush","reason":"turns r and l into w or a vowel"}],"copied":"boothbwush"},{"thing":"vacuum","meant":"car","beats":1,"name":"gah","steps":[{"form":"car","reason":"uses this word for everything on wheels"},{"form":"gar","reason":"turns p, t and k into b, d and g before a vowel"},{"form":"gah","reason":"turns r and l into w or a vowel"}],"copied":"vagyoom"}]},"stops":[{"place":"outside","things":["airplane","car","dog","helicopter","stroller","taxi"],"chatter":["helicopter","airplane"]},{"place":"home","things":["bottle","cup","hammer","soap","spoon","toothbrush"],"chatter":["hammer","soap"],"want":"bottle"},{"place":"fridges","things":["cheese","fish","juice","milk","sausage","soda"],"chatter":["soda","sausage"],"want":"taxi"},{"place":"snacks","things":["bread","chocolate","cookie","lollipop","popcorn","raisins"],"chatter":["cookie","lollipop"],"want":"chocolate"}],"at":1,"phase":"asking","wait":{"turns":1,"was_heard":false,"was_half_understood":false},"mood":{"tiredness":2,"upset":0},"dollars":6,"understood":[]},"outcomes":[{"understood":["chocolate","cabbage","taxi"],"had_tantrum":false}],"glossary":{"entries":[{"thing":"car","form":"gar","age_in_months":24,"is_copy":false},{"thing":"cat","form":"gat","age_in_months":24,"is_copy":false},{"thing":"bagel","form":"baybay","age_in_months":24,"is_copy":false},{"thing":"cookie","form":"googoo","age_in_months":24,"is_copy":false},{"thing":"chocolate","form":"gaga","age_in_months":24,"is_copy":false},{"thing":"grapes","form":"bayps","age_in_months":24,"is_copy":false},{"thing":"orange","form":"rara","age_in_months":24,"is_copy":false},{"thing":"cabbage","form":"baba","age_in_months":24,"is_copy":false},{"thing":"bottle","form":"baba","age_in_months":24,"is_copy":false},{"thing":"toothbrush","form":"boothbrush","age_in_months":24,"is_copy":false},{"thing":"taxi","form":"gar","age_in_months":24,"is_copy":false},{"thing":"helicopter","form":"hewagopga","age_in_months":25,"is_copy":false},{"thing":"airplane","form":"bebwane","age_in_months":25,"is_copy":false},{"thing":"hammer","form":"mama","age_in_months":25,"is_copy":false},{"thing":"soap","form":"bope","age_in_months":25,"is_copy":false},{"thing":"dog","form":"gog","age_in_months":25,"is_copy":false}],"notes":[{"word":"gaga","text":"sweet?","age_in_months":24}]}}