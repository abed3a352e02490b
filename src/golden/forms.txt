airplane: airbane airblane airpane airplane airplie bairbair bairbane bairblane bairplie bebbane bebbay bebe beblay bebwane bebway bellie bepwie ebbane ebbay eblay ebwane ebway ellie eplay eppane eppay epwane epway epwie ewie pairpair pairpane pairplane pairplie pellie pepe peplay peppane peppay pepwane pepway pepwie pewie
bike: bike bite bydie bye bygie bykie bytie dibe dye gibe gye ibe kibe kye tibe tye
bird: berdie bergie bird bud buddie buggie buh derb dub duh erb erd erdie ergie ub ud uddie uggie
bus: buh bus but buth dub duh sub suh thub thuh tub tuh ub uss ut uth
butterfly: blubbye bubbye bublye bubu bubwye buckaflye buckafwye buckafye buckerflye buckerfye buckie buddablye buddabwye buddabye buddaflye buddafwye buddafye budderblye budderbye budderflye budderfye buddie buffye buflie buflye bufwie bufwye buggaflye buggafwye buggafye buggie bullie buplie buplye buppye bupwie bupwye buttaflye buttafwye buttafye buttaplye buttapwye buttapye butterfly butterfye butterplye butterpye buttie buwie dubbablye dubbabwye dubbaflye dubbafwye dubbafye dubberblye dubberbye dubberflye dubberfye flubbye fubbye fwubbye plubbye pubbye pwubbye tubbaflye tubbafwye tubbafye tubbaplye tubbapwye tubbapye tubberflye tubberfye tubberplye tubberpye ubbafwye ubbafye ubbapwye ubberblye ubberflye ubberfye ubberplye ubberpye ubbye ublye uckafwye uckafye uckerflye uckerfye uckie uddabwye uddafwye uddafye udderblye udderbye udderflye udderfye uddie uffye uflie uflye ufwie ufwye uggafwye uggerflye uggerfye uggie uplie uplye uppye upwye uttafwye uttafye uttapwye uttapye utterflye utterfye utterplye utterpye uttie
car: ah ar arie car dah dar darie doie gah gar garie goie kah karie koie oie tah tar tarie toie
cat: ack ackie addie aggie at attie cat da dack daddie dat ga gaddie gaggie gat ka kackie kattie ta tack tat tattie
dog: dah dod doddie dog doggie gah god gog goggie od oddie og oggie
helicopter: deha deher ecka ecker eckie edda edder eddie egger eha ehadopder ehagopda ehagopder ehakopta ehakopter ehatopta ehatopter eher elladopder ellagopder ellagopger ellakopker ellakopter ellatopter ellie etta etter ettie ewadopda ewagopda ewagopga ewakopka ewakopta ewatopta ewie hecka hecker heckie hedda hedder heddie hegga hegger heggie hehe helicopter helladoda helladopder hellagoda hellagoga hellagopder hellagopger hellakoka hellakopker hellakota hellatopter hellatota hellie hetta hetter hettie hewadoda hewadopda hewagoda hewagoga hewagopda hewagopga hewakoka hewakopka hewakopta hewakota hewatopta hewatota hewie lehadoda lehadopder lehagoda lehagopder lehakopter lehakota lehatopter lehatota teha teher wehadopda wehagoda wehagopda wehakopta wehakota wehatopta wehatota
ladybug: aybie aybud aybug aydeebud aydeebug aydie aygeebug aygie ayleebud ayleebug aylud aylug ayweebud ayweebug aywug baybay baybie baybud baybug baybuh baylud baylug bayluh baywud baywug baywuh dayleebud dayleebug dayleebuh dayweebud dayweebug dayweebuh ladybug laybie laybud laybug laybuh laydeebud laydeebuh laydie laygeebug laygeebuh laygie laylay waybie waybud waybug waybuh waydeebud waydeebug waydeebuh waydie waygeebug waygeebuh waygie wayway
moon: moo moon moonie noo noom oom oon oonie
motorcycle: domadyga domadygo domasyda domasydo domasyga domasygo domathyga domathygo domerdydle domerdygle domersydle domersygle domerthydle domerthygle domle goma gomle gomo koma komle komo moda modadyda modadydo modadyga modadygo modasyda modasydo modasyga modasygo modathyda modathydo modathyga modathygo moderdydle moderdygle modersydle modersygle moderthydle moderthygle modie modle modo moga mogasyga mogasygo mogathyga mogathygo mogersygle mogerthygle mogie mogle mogo moka mokasyka mokasyko mokathyka mokathyko mokersykle mokerthykle mokie mokle moko momo mota motasyka motasyko motasyta motasyto motathyka motathyko motathyta motathyto motatyka motatyko motatyta motatyto motersytle moterthykle moterthytle motertykle motertytle motie motle moto motorcycle odadygo odasydo odasygo odathygo oderdydle oderdygle odersydle odersygle oderthydle oderthygle odie odle ogasygo ogersygle ogerthygle ogie ogle ogo okasyko okathyko okersykle okerthykle okie okle oko omasygo omasyko omasyto omathyko omatyko omerdygle omersydle omersygle omersykle omersytle omerthygle omerthykle omerthytle omertykle omertytle omle omo otasyko otasyto otathyko otathyto otatyko otatyto otersykle otersytle oterthykle oterthytle otertykle otertytle otie otle oto toma tomasyka tomasyko tomasyta tomasyto tomathyka tomathyko tomathyta tomathyto tomatyka tomatyko tomatyta tomatyto tomersykle tomersytle tomerthykle tomerthytle tomertykle tomertytle tomle tomo
puddle: bubu budda buddie buddle buddo buggie buggle buggo dubba dubble dubbo duppa dupple duppo pudda puddie puddle puddo pugga puggie puggle puggo pupu ubble ubbo uddie uddle uddo uggie uggle uggo upple uppo
squirrel: derder derie derle dua duo dwerdwer dwerie dwerle dwua dwuo erie erle gerger gerie gerle gua gugga guie guo gwergwer gwerie gwerle gwua gwugwa gwuie gwuo kerie kerker kerle kua kuie kuo kwerie kwerkwer kwerle kwua kwuie kwukwa kwuo skwerie skwerskwer skwua skwuie skwuo skwuskwa squirrel stwerie stwerle stwerstwer stwua stwuie stwuo stwustwa terie terle terter thdwerie thdwerle thdwerthdwer thdwua thdwuo thgwerie thgwerle thgwerthgwer thgwua thgwuie thgwuo thgwuthgwa thkwerie thkwerle thkwerthkwer thkwua thkwuie thkwuo thkwuthkwa thtwerie thtwerle thtwerthtwer thtwua thtwuie thtwuo tua tuie tuo tutta twerie twerle twertwer twua twuie twuo uie uo
stroller: dodo dola doler dolie dowa dowie drodro drola droler drolie dwodwo dwowa dwowie gogo gola goler golie gowa koko kola koler kolie kowa kowie loda loder lodra lodrer lostra lostrer lota loter lothdra lothdrer lothtra lothtrer lotra lotrer oder odrer oler olie ostrer ostwa ota oter othdrer othtrer othtwa otrer otwa owa owie skrola skroler skrolie skroskro skwoskwo skwowa skwowie strola strolie stroller strostro stwostwo stwowa stwowie thdrola thdroler thdrolie thdrothdro thdwothdwo thdwowa thdwowie thgrola thgroler thgrolie thgrothgro thgwowa thkrola thkroler thkrolie thkrothkro thkwothkwo thkwowa thkwowie thtrola thtroler thtrolie thtrothtro thtwothtwo thtwowa thtwowie tola toler tolie toto towa towie trola troler trolie trotro twotwo twowa twowie woda wodwa wostwa wota wothdwa wothtwa wotwa
taxi: akdie aksie akthie aktie atdie atsie atthie attie dada daddie dakdie daksie dakthie dassie datdie dathie datsie datthie gaddie gaga gakdie gaksie gakthie gassie gathie kaka kaksie kakthie kaktie kassie kathie kattie saddie sakdie saktie satdie sattie takthie taktie tassie tata tathie tatsie tatthie tattie taxi thaddie thakdie thaktie thatdie thattie
truck: druck druddie druggie druh drut duck duddie duggie duh dut dwuck dwuddie dwuggie dwuh dwut gruck gruggie gruh guh gut gwuck gwuggie gwuh kruck kruckie kruh kuh kut kwuck kwuckie kwuh truck truckie truh trut truttie tuck tuckie tuh tut tuttie twuck twuckie twuh uck uckie uddie uggie ut uttie
apple: abba abbie abble appa appie apple appo baba babbie babble babbo papa pappie papple pappo
avocado: abadocko abadoddo abadoggo abadotto abagoddo abakoddo abatoddo avadocko avadoddo avadoggo avadotto avagoddo avagoggo avakoggo avatoddo avocado dada docko doddie doddo doggo dotto gaga goddie goddo goggie goggo kaka koddie koddo koggie koggo ocko oddie oddo oggie oggo otto tata toddie toddo
banana: ananna anna annie banana nana nannie
broccoli: baba bockalie bockawie bockie boddalie boddawie boddie boggalie boggawie boggie bollie bottalie bottawie bottie bowie brabra broccoli brockie broddalie broddie broggalie broggie brollie brottalie brottie bwabwa bwockawie bwockie bwoddawie bwoddie bwottawie bwottie bwowie dobbalie dobralie dobwawie gobbalie gobbawie gobralie gobwawie kobbalie kobbawie kobralie kobwawie lobbie lobrie obbalie obbawie obbie obralie obrie obwawie obwie ockalie ockawie ockie oddalie oddawie oddie oggalie oggawie oggie ollie ottalie ottawie ottie owie tobbalie tobbawie tobralie tobwawie wobbie wobwie
cabbage: abbid abbie abbij ackid ackij addij aggid aggij attid attij baba babbid babbie babbih babbij backid backih backij baddid baddih baddij baggid baggih baggij battid battih battij cabbage dabbid dabbie dabbih dabbij dada gabbid gabbie gabbih gabbij gaga kabbid kabbie kabbih kaka tabbid tabbie tabbih tabbij tata
carrot: ackat addat aggat arrat arrie attat awat awie carrot dada darra darrat darrie dawa dawat dawie gaga garra garrat garrie gawa gawat gawie kaka karra karrie kawa kawat kawie racka rackat radda raddat ragga raggat ratta rattat tarra tarrat tarrie tata tawa tawat tawie wacka wackat waddat wagga waggat watta wattat
cucumber: boodyer booger boogya boogyer booka booker bookya bookyer booter bootya bootyer cucumber doober doodie doodoo dooduba doodumba doodumber doodyuba doodyumba doodyumber dyooba dyoober dyoobie dyoodie dyooduba dyoodumba dyoodumber dyoodyoo gooba goober goobie googie googoo googuba googumba googumber googyuba googyumba googyumber gyooba gyoober gyoobie gyoogie gyooguba gyoogumba gyoogumber gyoogyoo kooba koober koobie kookie kookoo kookuba kookumba kookumber kookyuba kookyumba kookyumber kyooba kyoober kyoobie kyookie kyookuba kyookumba kyookyoo ooba oober oobie oodie oodumba oodumber oodyumber oogie oogumba oogumber oogyer oogyumba oogyumber ooker ookie ookumba ookumber ookya ookyer ookyumba ookyumber ootie ootumba ootumber ootyer ootyumba ootyumber tooba toober toobie tootie tootoo tootuba tootumba tootumber tootyuba tootyumba tootyumber tyooba tyoober tyoobie tyootie tyootuba tyootumba tyootumber tyootyoo
grapes: ade age ape aypdie ayps aypsie aypth aypthie ayptie bade bage bape bay baypdie bayps baypsie baypth baypthie baysie dape day daypsie daypthie dayptie daysie drape dray draypdie drayps draypsie draypth draypthie drayptie draysie draythie draytie dwape dway dwayps dwaypsie dwaypth dwaypthie dwayptie dwaysie gape gay gaypdie gaypsie gaypthie gayptie gaysie gaythie gaytie grape grapes gray graydie graypdie graypsie graypth graypthie grayptie graysie graythie graytie gwape gway gwaypdie gwayps gwaypsie gwaypth gwaypthie gwayptie gwaysie gwaythie gwaytie pade page pape pay payps paypsie paypth paypthie payptie paysie paythie paytie
lemon: ellan emman emmie ewan lele lemma lemmie lemon mella mellan meme memma memman memmie mewa mewan wemma wemman wemmie wewe
melon: ellan ellie emman ewan ewie lemma lemman mella mellie melon meme mewa mewan mewie wemma wemman
onion: nunu onion unyie uya uyie
orange: orange orrid orrie orrih orrij orrind owid owie owih owij owind owinj rara wawa
pepper: bebba bebber bebbie bebe ebba ebber ebbie eppa epper eppie pepe peppa pepper peppie
pineapple: byba bybie byble bybo byebye bynaba bynable bynabo bynie nybaba nybable nybabo nypapa nypaple nypapo pineapple pyepye pynapa pynapo pynie pypa pypie pyple pypo ybable ybabo ybie yble ybo ynable ynabo ynaple ynapo ynie ypaple ypapo ypie yple ypo
potato: adaydo agaygo akayko atayto aydie aydo aygie aygo aykie ayko aytie ayto badaydo bagaygo dayday daydie daydo gaygay gaygie gaygo kaykay kaykie kayko pakayko potato taytay taytie tayto
strawberry: awberie awbewie awbie awderie awdrerie awrie awstrerie awstrie awstwewie awstwie awterie awtewie awthdrerie awthtrerie awthtrie awthtwewie awtie awtrerie awtrie awtwewie awwie baba bawberie bawbewie bawbie bawderie bawdewie bawdrerie bawdwewie bawstrerie bawstwewie bawterie bawtewie bawthdrerie bawthdwewie bawthtrerie bawthtwewie bawtrerie bawtwewie dada dawberie dawbewie dawbie dawrie dawwie dradra drawberie drawbie drawrie dwadwa dwawbewie dwawbie dwawwie gaga gawberie gawbewie gawbie gawrie kaka kawberie kawbewie kawbie kawrie kawwie rawdie rawdrie rawstrie rawthdrie rawthtrie rawtie rawtrie skraskra skrawberie skrawbie skrawrie skwaskwa strastra strawberry strawbie strawrie stwastwa stwawbewie stwawbie stwawwie tata tawberie tawbewie tawbie tawrie tawwie thdrathdra thdrawberie thdrawbie thdrawrie thdwathdwa thdwawbewie thdwawbie thdwawwie thgrathgra thgrawberie thgrawbie thgrawrie thgwawbewie thkrathkra thkrawberie thkrawbie thkrawrie thkwathkwa thkwawbewie thkwawbie thkwawwie thtrathtra thtrawberie thtrawbie thtrawrie thtwawbewie thtwawbie thtwawwie tratra trawberie trawbie trawrie twawbewie twawbie twawwie wawstwie wawthtwie wawtie wawtwie
tomato: adaymo amaydo amaygo amayko amayto ataymo aydie aydo aygie aygo aykie ayko aymo aytie ayto dadaymo damaydo daymo gamaygo kamayko maydie maydo maygie maygo maykie mayko maymay maytie mayto tataymo taymo tomato
bagel: ayble aybo aydie aydle aydo aygie aygle aygo bagel baybay bayda baydie baydle baydo bayga baygie baygo dayba dayble daybo gayba gayble
bread: bed beddie beggie beh bread breddie breggie breh bwed bweddie bweggie bweh deb deh eb ed eddie eggie
cake: ake ate aydie aygie aykie aytie cake date day daydie gake gay gaygie kay kaykie tate tay taytie
candy: andie angie ankie antie candy dackie dada daddie daggie dandie dangie dankie dantie dattie gaddie gaga gaggie gandie gangie kaddie kaggie kaka kangie taddie tandie tata
cereal: cereal deea deedee deeie deele deeo deereea deereele deerie deeweea deeweeo deewie eedeele eeee eele eeo eereele eerie eeseele eeseeo eeteele eeteeo eetheele eetheeo eeweeo eewie reedeea reedeele reeseea reeseele reeteea reeteele reetheea reetheele seea seeie seele seeo seereea seerie seesee seeweea seeweeo seewie teea teeie teele teeo teereea teereele teerie teetee teeweea teeweeo teewie theea theeie theele theeo theereea theereele theerie theethee theeweea theeweeo theewie weedeeo weeseea weeseeo weeteea weeteeo weetheea weetheeo
chocolate: chacha chocolate choklie chokwat chokwie cholla chollie chotlat chotlie chotwie chowa chowie dada doklat doklie dokwat dokwie dolla dollie dotlat dotlie dowa gaga goklat goklie gokwat gokwie golla gowa kaka koklat koklie kokwat kokwie kolla kollie kowa kowie lodda lokchat lokdat loktat lotcha lotchat lotdat lotta lottat okchat okdat oklat oklie oktat okwat okwie otchat otlat otlie ottat otwie tata toklat toklie tokwat tokwie tolla tollie totlat totlie totwie towa towie wokchat wokdat woktat wotcha wotchat wotta wottat
coffee: coffee dada dobbie doffie gaga gobbie goffie kaka koppie obbie offie oppie tata toffie toppie
cookie: cookie doodie doodoo googie googoo kookoo oodie oogie ookie ootie tootie tootoo
cracker: acka acker ackie adda adder addie adrer agga agger aggie agrer agwa akrer akwa atrer atta atter attie atwa cracker dada dadder daddie dadra dadrer dadwa dradda dradder draddie dradra dwadda dwaddie dwadwa gaga gagger gaggie gagra gagrer gagwa gragga gragger graggie gragra gwagga gwaggie gwagwa kacker kackie kaka kakra kakrer kakwa kracka krackie krakra kwacka kwackie kwakwa tata tatra tatrer tatter tattie tatwa tratra tratta tratter trattie
donut: dodo donie donuh donut gogo gonie gonuh gonut noduh nodut odut onie onut
honey: honey huhu nuhie uhie unnie
lollipop: baba bobbie bobbop bobo bollah bollop lala lobbah lobbie lobbop lolleebah lolleebop lolleepah lollie lollipop loppah loppie loppop obbie obbop olleebop olleepop ollie ollop oppie oppop oweebop oweepop owie papa pollah pollop popo poppie poppop powah wawa wobbah wobbie wobbop woweebah woweebop woweepah woweepop wowie
muffin: bummih bummin fummih fummin mubbie mubbih mubbin muffie muffih muffin mumu muppie muppih muppin pummih pummin ubbie ubbin uffie uffin ummin uppie uppin
popcorn: baba boddaw boddie boggaw boggie bopdawn bopdie bopdorn bopgawn bopgie bopgorn opdawn opdie opdorn opgawn opgie opgorn opkawn opkie opkorn optawn optie optorn papa pockaw pockie popcorn popkawn popkie poptawn poptie poptorn pottaw pottie
pretzel: bebe bedda bessa bessie betdie betdle betdo betha betsie betsle betso betthie betthle bettho brebre bredda breddie bressa bressie bretdie bretdle bretha brethie bretsie bretsle bretthie bretthle bwebwe bwedda bwessa bwessie bwetdie bwetdo bwetha bwetsie bwetso bwetthie bwettho debra detble detbrle detbwo etble etbrle etbwo etdie etdle etdo etple etpo etprle etpwo etsie etsle etso etthie etthle ettho ettie ettle etto pepe pessa pessie petha pethie petsie petsle petso petta petthie petthle pettho pettie pettle petto prepre pressa pressie pretha prethie pretsie pretta pretthie pretthle prettie prettle pretzel pwepwe pwessa pwessie pwetha pwethie pwetsie pwetso pwetta pwetthie pwettho pwettie pwetto sebba sebra sebwa seppa sepra sepwa setble setbo setbrle setbwo setple setpo setprle setpwo teppa tepra tepwa tetple tetpo tetprle tetpwo thebra theppa thepra thepwa thetble thetbrle thetbwo thetple thetpo thetprle thetpwo
raisins: aydie aydin ayrin ayrinth ayrinz aythie aythin aythinth aywin aywinth aywinz ayzie ayzin ayzinz dayrih dayrin daywih daywin raisins raydie raydih raydin rayray raythie raythih raythin raythinth rayzie rayzih rayzin thayrih thayrin thayrinth thaywih thaywin thaywinth waydie waydih waydin waythie waythih waythin waythinth wayway wayzie wayzih wayzin wayzinz zayrih zayrin zayrinz zaywih zaywin zaywinz
spaghetti: adeddie adeggie adettie ageckie ageddie ageggie agettie ateddie ateggie badeddie badeggie bageddie bageggie deddie dede deggie dettie eckie eddie eggie ettie geckie geddie gege geggie gettie padettie pageckie pagettie pateddie pateggie spadeddie spadeggie spadettie spageckie spageddie spageggie spaghetti spateddie spateggie teddie teggie thbadeddie thbadeggie thbageddie thbageggie thpadettie thpageckie thpagettie thpateddie thpateggie
butter: bubu bucka bucker buckie budda budder buddie buggie butta butter buttie dubba dubber tubba tubber ubba ubber ucka ucker uckie udda udder uddie ugga ugger uggie utta utter uttie
cheese: chee cheese cheeth cheethie cheezie dee deed deedee deet eech eed eedie eet eeth eethie eez eezie tee teed teedie thee theech zee zeech
egg: ded deddie deh ed eddie egg eggie eh geg geggie geh
fish: biddie bih bit dih dip fih fish fishie fith fithie iddie iff ip ish ishie it ith ithie ittie pih pit pittie shiff shih thiff thih tih tip
juice: doo dood doodie doot dootie joo joosie jooth joothie juice ooce ood oodie ooj oosie oot ooth oothie ootie soo sooj thoo thooj too tood
lemonade: ade ane aydie aygie dane day emadane emanade lemadane lemaday lemanay lemonade nade nay naydie naygie naynay wemadane wemaday wemanade wemanay
milk: ickie iggie ildie ilgie ilk ilkie ilt iltie it ittie mickie middie miggie mih mildie milgie milk milkie milt miltie mit mittie
pickle: bibi bidda biddie biddle biddo bigga biggie biggle biggo dibba dibble dibbo gibba gibble gibbo ibble ibbo ickie ickle icko iddie iddle iddo iggie iggle iggo ipple ippo ittie ittle itto kippa kipple kippo picka pickie pickle picko pipi pitta pittie pittle pitto tippa tipple tippo
pizza: beebee beeda beedie beesa beesie beetda beetdie beetha beethie beetsa beetsie beettha beetthie deeba deetba eetba eetda eetdie eetpa eetsa eetsie eetta eettha eetthie eettie peepee peesa peesie peeta peetha peethie peetie peetsie peetta peettha peetthie peettie pizza seeba seepa seetba seetpa teepa teetpa theeba theepa theetba theetpa
popsicle: baba bodda boddie boddiga bogga boggie bopdie bopdigle bopdigo bopdle bopdo bopgie bopgle bopgo bopsidle bopsido bopsie bopsigle bopsigo bopthidle bopthido bopthie bopthigle bopthigo bossida bossie bossiga bothida bothie bothiga dobbiga dopbidle dopbigle dopbigo dopble gobba gopble gopbo koppa kopple koppo opbidle opbigle opbigo opble opdie opdigle opdigo opdle opgie opgle opgo opkie opkle opko oppikle oppiko oppitle oppito opple oppo opsidle opsido opsie opsigle opsigo opsikle opsiko opsitle opsito opthidle opthie opthigle opthigo opthikle opthiko opthitle opthito optie optikle optiko optle opto papa pocka pockie popkie popkle popko popsicle popsie popsiko popsitle popsito popthie popthikle popthiko popthitle popthito poptie poptikle poptiko poptle popto possie possika possita pothie pothika pothita potta pottie pottika sobbida sobbiga sopbidle sopbido sopbigle sopbigo soppika soppikle soppiko soppita soppitle soppito thobbiga thopbidle thopbigle thopbigo thoppika thoppikle thoppiko thoppita thoppitle thoppito toppa toppika toppikle toppiko toppita toppitle toppito topple toppo
sausage: awdid awdie awsie awsij awthie awthij awtid awtie dada dawdid dawdie dawdih sasa sausage sawsie sawsih tata tawtid tawtie tawtih thatha thawthie thawthih thawthij
smoothie: doomie moodie moomoo moothie mootie oodie oomie oosmie oothie oothmie ootie smoosmoo smoothie thmoothie thmoothmoo thoomie thoosmie thoothmie toomie
soda: doda dodie dodo dosa dota dotha oda odie oga ogie osa ota otha soda sodie soga sogie soso thoda thodie thoga thogie thotho toda todie toto
waffle: bowa bowle bowo fowa fowle fowo obbie obble obbo offie offle offo oppie opple oppo owle owo powa powle powo waffle wawa woffa woffie woffo
water: awda awder awdie awga awger awgie awka awker awkie awta awter awtie awwa awwer dawwa dawwer tawwa tawwer water wawa wawda wawder wawdie wawga wawger wawgie wawka wawker wawkie wawta wawtie
yogurt: doda dodat dodert dodie dodo doya doyat doyert goga gogat gogert gogie gogo goya goyat goyert odat odert odie ogat ogert ogie oyat oyert yoda yodat yodert yodie yoga yogat yogie yogurt yoyo
ball: all aw awb awlie awwie ball baw bawlie bawwie law lawb waw wawb
balloon: aloon anoo anool awoon balloon baloo banoo banool bawoo bawoon loo looloo loon loonie noo nool oo ool oon oonie woo woon woonie woowoo
bubbles: bubba bubbalth bubbie bubble bubbles bubbo bubbothe bubboze bubu ubbalth ubbalz ubbie ubble ubbo ubbothe ubboze
crayon: ayie ayon crayon dayah dayday dayie dayon drayah draydray drayie drayon dwayah dwaydway dwayie dwayon gayah gaygay gayie gayon grayah graygray grayie grayon gwayah gwaygway gwayie gwayon kayah kayie kaykay kayon krayah krayie kraykray kwayah kwayie kwaykway kwayon tayah tayie tayon taytay trayah trayie trayon traytray twayah twayie twayon twaytway
dinosaur: dinosaur dydaw dydie dydore dyedye dynadaw dynadore dynasaw dynataw dynathaw dynathore dynatore dynie dysaw dysie dysore dytaw dythaw dythie dythore dytie dytore gyegye gynasaw gynasore gynathaw gynathore gynie gysaw gysie gysore gythaw gythie gythore nydadaw nydadore nydasaw nydasore nydataw nydathaw nydathore nydatore sydaw sydore thydaw thydore tydaw tydore ydadore ydasaw ydasore ydataw ydathaw ydathore ydatore ydaw ydore ynadaw ynadore ynasaw ynasore ynataw ynathaw ynathore ynatore ynie ysaw ysie ysore ytaw ythaw ythie ythore ytie ytore
dragon: addan addie adran adwan aggan aggie dada daddan daddie dadra dadran dadwa dadwan dagga daggan daggie dradda draddan draddie dradra dragga draggie dragon dwadda dwaddan dwaddie dwadwa dwagga dwaggan dwaggie gadda gaddan gadra gadran gadwa gadwan gaga gaggan gaggie gragga graggan graggie gragra gwagga gwaggan gwaggie gwagwa
drum: druh drum drummie duh dum dummie dwuh dwum dwummie gruh grum grummie guh gum gummie gwuh gwum gwummie mud muh mum mummie ud um ummie
elephant: bebe ebba ebbant ebbat ebbie effa effant effat effie elephant ellaba ellabant ellabat ellafa ellafat ellapa ellapant ellapat ellie eppa eppant eppat eppie ewaba ewabant ewabat ewafa ewafant ewafat ewapa ewapant ewapat ewie fefe lele pepe wewe
giraffe: a aaff aap abbie aff affie ap appie baba daa daap derap eraff erap fafa giraffe jaa jaaff papa
guitar: ah ar arie dada dah dar darie didah didar ditah ditar doie gaga gah gar garie gidah gidar gigah gigar gikah gikar gitah goie guitar idah idar igah igar ikah ikar itah itar kah kaka kar karie koie oie tah tar tarie tata toie
monkey: dunmie gungmie kungmie monkey muckie muddie muggie mumu munggie muttie tunmie undie unggie ungmie unkie unmie untie
rabbit: abbie abbit arrit awit baba babbie babbih babbit barrih barrit bawih bawit rabbie rabbih rabbit rara wabbie wabbih wabbit wawa
rocket: dorra dorrat dowat gorra gorrat gowa gowat korra korrat kowa kowat ockat ockie oddat oddie oggat oggie orrat ottat ottie owat rara rocka rocket rockie rodda roddat roddie rogga roggat roggie rotta rottat rottie torra torrat towa towat wawa wocka wockat wockie wodda woddat woddie wotta wottat wottie
teddy: deddie dede dettie eddie eggie ettie gege geggie keggie keke teddy tete
train: ane ate aynie dane day daynie drane dray draynie dwane dway dwaynie gane gay gaynie grane gray graynie gwane gway gwaynie kane kay kaynie krane kray kraynie kwane kway kwaynie nate nay tane tay taynie train tray traynie twane tway twaynie
wagon: addan addie aggan aggie awan dada daddan daddie dawa dawan gaga gaggan gaggie gawa gawan wadda waddan waddie wagga waggie wagon wawa
whistle: diwa diwle diwo iddie iddle iddo issie issle isso ithie ithle itho ittie ittle itto iwle iwo siwa siwle siwo thiwa thiwle thiwo tiwa tiwle tiwo whistle widda widdie widdle widdo wissa wissie wisso witha withie withle witho witta wittie wittle witto wiwi
zebra: beeba beebee beebra beebrie beebwa beebwie beeda beerie beetha beewie beeza breeda breetha breeza bweeda bweetha bweeza deeba deebra deebrie deebwa deebwie deedee deerie deewie eeba eebra eebrie eebwa eebwie eeda eetha eeza theeba theebra theebrie theebwa theebwie theerie theethee theewie zebra zeeba zeebrie zeebwa zeebwie zeerie zeewie zeezee
backpack: akback akbie akpack akpie atbat atbie atpat atpie baba babbie backpack bakback bakbie bakpie bappa bappie batbat batbie batpat batpie pabba pakback patbat
blanket: anbat anblat anbwat andat andie angbat angblat angbwat anggat anggie ankat ankie antat antie baba backa backie badda bagga baggie bandat bandie banggat banggie bankat bankie bantat bantie batta battie blabla blacka bladda blagga blandat blandie blanggat blanggie blanket blankie blantat blantie blatta bwabwa bwacka bwadda bwagga bwandat bwandie bwanggat bwanggie bwantat bwantie bwatta dabla danbat danblat danbwat gabba gabla gabwa gangbat gangblat gangbwat kabba kabla kabwa kangbat kangblat kangbwat tabba tabla tabwa tanbat tanblat tanbwat
boots: boo boodie boosie boot bootdie boothie bootie boots bootsie bootth bootthie boottie doo doob oob oot ootdie oots ootsie ootth ootthie oottie too toob
button: bubu bucka buckan buckie budda buddan buddie buggan buggie butta buttie button dubba dubban tubba tubban ubban uckan uckie uddan uddie uggan uggie uttan uttie
diaper: byba byber bybie byda byder byebye diaper dyba dyber dybie dyedye dypa dypie gyegye pyda pyder pyepye pypa pyper pypie yba yber ybie yda yder ypa yper ypie
glasses: addiz adlid adlith adliz adwiz aggid aggith aggiz aglid aglith agliz agwid agwith agwiz dada daddid dadlid daggid daglid daglih dagwid dassie dassih dassiz dathie dathih dathith dattid dattie dattih dladdid dladdie dladdih dladla dlassie dlassih dlassiz dlathie dlathih dlathith dlattid dlattie dlattih dwaddid dwadwa dwassie dwassih dwassiz dwathie dwathih dwathith dwattid dwattie dwattih gaddid gaddie gaddih gaga gassie gassih gassiz gathie gathih gathith gattid gattie gattih gladdid gladdie gladdih glagla glasses glassie glassih glathie glathih glathith glattid glattie glattih gwaddid gwaddie gwaddih gwagwa gwassie gwassih gwassiz gwathie gwathih gwathith gwattid gwattie gwattih saddih saddiz sadlih sadliz sadwih sadwiz saggih saggiz saglih sagliz sagwih sagwiz taddid tadlid tadlih tadwid taggid taggih taglid taglih tagwid tagwih thaddith thadlih thadlith thadwith thaggih thaggith thaglih thaglith thagwih thagwith
hat: ackie addie aggie at attie ha hackie haddie haggie hat hattie
helmet: ehat elhat elmat elmie emmat emmie hehe helmet helmie hemma hemmat hemmie meha mehat melhat melmat melmie meme memma memmat memmie
jacket: ackat ackie addat addie aggat aggie ajat attat attie dacka dackat dackie dada daddat daddie dagga daggat daggie daja dajat datta dattat dattie gadda gaddat gaga gaggat gaggie gaja gajat jacka jacket jackie jadda jaddat jaddie jagga jaggat jaggie jaja jatta jattat jattie kackat kackie kadda kaddat kaja kajat kaka tadda taddat taja tajat tata tattat tattie
mitten: dimma dimman ickan ickie iddan iddie iggan iggie imman ittan ittie micka mickan mickie midda middan middie miggie mimi mitta mitten mittie timma timman
necklace: dede della detlas detlat detlath detlie detwas eklas eklat eklath eklie eknas eknat eknath ekwas ekwat ekwath ekwie etlas etlat etlath etlie etnas etnat etnath etwas etwie gege geklas geklat geklath geklie gekwas gekwat gekwath gekwie gella gellie gewa keke keklas keklat keklath keklie kekwas kekwat kekwath kekwie kella kellie kewa kewie leknas leknat leknath lenna letnas letnat letnath necklace neklat neklath neklie nekwas nekwat nekwath nekwie nella nellie nene netlas netlat netlath netlie netwas netwie newa newie tella tellie tete tetlas tetlat tetlath tetlie tetwas tetwie tewa weknas weknat weknath wenna wetnas wetnat wetnath
pajamas: adammad addad ajammath ajammaz ajath ajaz amaddad amajath amajaz ammad ammath ammaz ammie badamma badammad bajamma bajammath bajammaz bamadda bamaddad bamaja bamajath bamajaz bamamma bamammad bamammath bamammaz dada damma dammad dammie jaja jamma jammath jammaz jammie madda maddad maja majath majaz mama mammad mammath mammaz padamma padammad pajamas pajamma pajammath pamadda pamaddad pamaja pamajath pamajaz pamamma pamammad pamammath pamammaz
scarf: arbie arf arfie ark arp arpie art bark dah darbie darf darfie darp doff dop fah fark fart fot gah garbie garf garfie garp gobbie goff goffie gop kah karf karfie karp karpie koff koffie kop koppie ock off offie op oppie pah park part pock scarf skah skarfie skoff skoffie stah starf starfie stoff stoffie tah tarf tarfie tarp tarpie thdah thdarf thdarfie thdoff thgah thgarf thgarfie thgoff thgoffie thkah thkarf thkarfie thkoff thkoffie thtah thtarf thtarfie thtoff thtoffie toff toffie top toppie
shoe: doo dooie oo ooie shoe shooie thoo thooie too tooie
slippers: bibba bibbad bibbath bibbaz bibberd bibberth bibberz bibbie bibi billa billerd billerth billerz biwaz ibbad ibbath ibbaz ibberd ibberth ibberz ibbie illerd illerth illerz ippad ippath ippaz ipperd ipperth ipperz ippie iwaz libba libberd libberth libberz libbie lili lippa lipperd lipperth lipperz lippie pilla pillerd pillerth pillerz pipi pippa pippad pippath pippaz pipperd pipperth pipperz pippie piwa piwad piwath piwaz slibba slibberz slibbie slippa slippers slippie slisli swibba swibbaz swibbie swippa swippaz swippie swiswi thlibba thlibberth thlibbie thlippa thlipperth thlippie thlithli thwibba thwibbath thwibbie thwippa thwippath thwippie thwithwi wibba wibbad wibbath wibbaz wibbie wippa wippad wippath wippaz wippie wiwi
sweater: deswa deswer dethwa dethwer dewa dewer ecka ecker eckie edda edder eddie egga egger eggie eswa eswer ethwa ethwer etta etter ettie ewa ewer sweater swecka swecker sweckie swedda swedder sweddie swegga swegger sweggie sweswe swetta swettie teswa teswer tethwa tethwer tewa tewer thwecka thwecker thweckie thwedda thwedder thweddie thwegga thwegger thweggie thwethwe thwetta thwetter thwettie wecka wecker weckie wedda wedder weddie wegga wegger weggie wetta wetter wettie wewe
umbrella: bebe bella bellie bewa bewie brebre brella brellie bwebwe bwewa bwewie ebba ebra ebwa ella ellie ewa ewie lebba lebra ubella ubewa ubrella ubwewa ulebba ulebra umbella umbewa umbrella umbwewa umlebba umlebra umwebba umwebwa uwebba uwebwa webba webwa
bottle: baba bocka bockie bockle bocko bodda boddie boddle boddo bogga boggie boggle boggo botta bottie bottle botto dobba dobble dobbo obble obbo ockie ockle ocko oddie oddle oddo oggie oggle oggo ottie ottle otto tobba tobble tobbo
broom: boo boom boomie broo broom broomie bwoo bwoom bwoomie moo moob oob oom oomie
bucket: bubu bucka bucket buckie budda buddat buddie buggat buggie butta buttat buttie dubba dubbat gubba gubbat kubba kubbat tubba tubbat ubbat uckat uckie uddat uddie uggat uggie uttat uttie
cactus: akdas akdat akdath akdie akgas akgat akgath akgie akkas akkat akkath akkie aktas aktat aktath aktie atdas atdat atdath atdie attas attat attath attie cactus dada daddie dagga dakgas dakgat dakgath datdas datdat datdath datdie gadda gaddie gaga gaggie gakdas gakdat gakdath gakdie gakgas gakgath gakgie kackie kaka kakkas kakkath kakkie kaktat kaktath kaktie katta kattie tacka takkas takkat takkath tata tattas tattat tattath tattie
candle: andie andle ando angie angle ango ankle anko antle anto candle dacka dada daddie dagga dandie dandle dando dangle dango dankle danko dantle danto datta gadda gaddie gaga gaggie gandie gandle gando gangie gangle gango kadda kaddie kagga kaggie kaka kandie kando kangie kangle kango tadda taddie tandie tandle tando tata
cup: bubbie buck buh bup but cup dubbie duh dup gubbie guh gup kuh kuppie puck puh pup puppie put tuh tup tuppie ubbie uck up uppie ut
flashlight: ashfite ashflite ashfwite ashlie ashlite ashwie ashwite atblite athfite athflite athfwite athlie athlite athwie athwite atlie atlite atpite atplite atpwite atwie atwite baba ballye batlie batlite batwite blabla blallie blallye blatlie blatlite bwabwa bwatwie bwatwite bwawye fafa fallie fallye fashlie fashlite fashwie fashwite fathlie fathlite fathwie fathwite fawie fawye flafla flallie flallye flashlie flashlight flathlie flathlite fwafwa fwashwie fwashwite fwathwie fwathwite fwawie fwawye lablye laffye laflye laplye lappye lashfite lashflite latbite latblite lathfite lathflite latpite latplite pallie pallye papa patlie patlite patwie patwite pawye plallie plallye plapla platlie platlite pwapwa pwatwie pwatwite pwawie pwawye waffye wafwye wapwye washfite washfwite watbwite wathfite wathfwite watpite watpwite
flower: blowa blowblow blower blowie bowa bowbow bower bowie bwowa bwowbwow bwowie flowa flower flowflow flowie fowa fower fowfow fowie fwowa fwowfwow fwowie owa ower owie plowa plower plowie plowplow powa power powie powpow pwowa pwowie pwowpwow
hammer: aha aher amma ammer ammie haha hamma hammer hammie maha maher mama mammer
ladder: adda adder addie agga agger aggie aller awa dalla daller dawa ladda ladder laddie lagga lagger laggie lala wadda waddie wagga waggie wawa
pillow: bibi billie billo biwie biwo ibbo illie illo ippo iwie iwo libbo lippo pillie pillow pipi piwie piwo wibbo wippo
plate: ape ate aydie aygie aykie aytie bate bay baydie baygie blate blay blaydie blaygie bwate bway bwaydie bwaygie dape day pate pay paykie paytie plate play playkie playtie pwate pway pwaykie pwaytie tape tay
scissors: didda diddad didderd ditta dittad ditterd iddad idderd iddie issaz isserz ithath itherth ithie ittad itterd izzaz izzerz izzie scissors sisi sizza sizzaz sizzie thitha thithath thitherth thithi thithie zissa zissaz zisserz
soap: bo bobie boce bope bote bothe do dobie dope obie oce ope opie ote othe po poce pope popie pote pothe so soap sobie sopie tho thobie thope thopie to tope topie
sponge: bud buddie buh buj bujie bund bundie bunjie duh dup juh jup pud puddie puh puj pujie pund pundie punjie sponge spuh spujie spunjie thbuh thbujie thbunj thbunjie thpuh thpujie thpunj thpunjie ud uj und undie unj unjie up
spoon: boo oon oonie poo spoo spoon spoonie thboo thboon thboonie thpoo thpoon thpoonie
toothbrush: booduh boorie bootbrie bootbrut bootbut bootbwie bootbwut bootdut boothbrie boothbrush boothbruth boothbush boothbuth boothbwie boothbwush boothbwuth boothdush boothduth boothtush boothtuth boottut bootuh boowie brooduh brootdut broothdush broothduth broothtush broothtuth broottut brootuh bwooduh bwootdut bwoothdush bwoothduth bwoothtush bwoothtuth bwoottut bwootuh doobrie doobruh doobuh doobwie doobwuh doodoo doorie dootbrie dootbrut dootbut dootbwie dootbwut doothbrie doothbrush doothbruth doothbush doothbuth doothbwie doothbwush doothbwuth doowie goobrie goobruh goobuh goobwuh googoo goorie goothbrie goothbrush goothbruth goothbush goothbuth goothbwie goothbwush goothbwuth koobrie koobruh koobuh koobwie koobwuh kookoo koorie koothbrie koothbrush koothbruth koothbush koothbuth koothbwie koothbwush koothbwuth koowie oobrie oobwie ootbrie ootbrut ootbut ootbwie ootbwut ootdut oothbrie oothbrush oothbruth oothbush oothbuth oothbwie oothbwush oothbwuth oothdush oothduth oothtush oothtuth oottut toobrie toobruh toobuh toobwie toobwuh toorie tootbrie tootbrut tootbut tootbwie tootbwut toothbrie toothbrush toothbruth toothbush toothbuth toothbwie toothbwush toothbwuth tootoo toowie
vacuum: abboom ackoom addoom adyoom aggoom agyoom akyie akyoom attoom atyie atyoom avoom baba backoo backoom baddoom badyoo badyoom baggoo baggoom bagyoo bagyoom bakyie bakyoo bakyoom battoo battoom batyie batyoo batyoom bayie davoom dyabboom dyavoo dyavoom gabboom gavoo gavoom gyabboo gyabboom gyavoo gyavoom kabboo kabboom kavoo kavoom kyabboo kyabboom kyavoo kyavoom tabboom tavoo tavoom tyabboo tyabboom tyavoo tyavoom vackoo vackoom vacuum vaddoo vaddoom vadyoo vadyoom vaggoo vaggoom vagyoo vagyoom vakyie vakyoo vattoo vattoom vatyie vatyoo vatyoom vava vayie
baby: aybie baby baybay
bee: bee beeie ee eeee
big: bid biddie big biggie bih dib dih gib gih ib id iddie ig iggie
brush: bruddie bruh brush brushie brut bruth bruthie bruttie buddie buh bush bushie but buth buthie buttie bwuddie bwuh bwush bwushie bwut bwuth bwuthie bwuttie dub shub shuh thub thuh tub tuh ub uddie ush ushie ut uth uthie uttie
cold: cold do dode dodie doke dold doldie dote go gode godie gogie gold goldie golgie ko kode kodie kogie koldie kolgie ode odie ogie oke old oldie olgie ote to tode todie told toldie
cry: cry drye dryie dwye dwyie dye dyie grye gryie gwye gwyie gye gyie kryie kwye kwyie kye kyie trye tryie twye twyie tye tyie ye yie
daddy: addie aggie dada daddy gaga gaggie
eye: eye yie
fire: bya byebye byer byie fire fya fyefye fyie pya pyepye pyer pyie ya yer yie
floor: aw awie baw blaw blawie blore blorie bore borie bwaw bwawie faw fawie flaw flawie floor florie fore forie fwaw fwawie ore orie paw pawie plaw plawie plore plorie pore porie pwaw pwawie
food: boo bood boodie doo doof doop foo food foodie foogie ood oodie oof oogie oop poo pood poodie
green: dee deen deenie dree dreen dreenie dwee dween dweenie een eenie gee geen geenie gree green greenie gwee gween gweenie
hand: ad and andie angie ha had haddie haggie hand handie hangie
hole: hole holie howie o ole olie owie
horse: aws awsie awt awth awthie awtie haw hawdie haws hawsie hawt hawth hawthie hawtie hordie horse horsie hort horth horthie hortie ordie ors orsie ort orth orthie ortie
leaf: bee beel ee eebie eef eefie eel eep eepie fee feel leaf lee leebie leefie leep leepie pee peel wee weebie weef weefie weep weepie
loud: dow dowl loud low lowdie lowgie ow owd owdie owgie owl wow wowd wowdie wowgie
moo: moo mooie oo ooie
mouse: dow dowm mouse mow mowdie mowsie mowt mowth mowthie mowtie owdie owm ows owsie owt owth owthie owtie sow sowm thow thowm tow towm
neck: deddie deh den det eck eckie eddie eggie en et ettie geck geggie geh gen keck keckie keh ken neck neckie neddie neh net nettie teh ten tet tettie
night: dine dye ine ite night nydie nye nykie nytie tine tye ydie ytie
nose: do done no node nodie nose nothe nothie nozie ode odie one othe othie oze ozie tho thone zo zone
ouch: ouch ow owchie owdie owt owtie
rain: ane aynie rain ray raynie wane way waynie
sky: dye dyie gye gyie kye kyie sky skyie stye styie thdye thdyie thgye thgyie thkye thkyie thtye thtyie tye tyie ye yie
spicy: bydie byebye bysie bythie dybie pyepye pysie pythie pytie spicy spyespye sybie sypie syspie thbyethbye thbythie thpyethpye thpythie thybie thypie thythbie thythpie typie ybie ydie ypie ysie yspie ythbie ythie ythpie ytie
spin: bih bin binnie in innie pih pin pinnie spih spin spinnie thbih thbin thbinnie thpih thpin thpinnie
stick: diggie dih gick giggie gih git ickie iddie iggie it ittie kick kickie kih kit skick skickie skiggie skih stick stickie stiggie stih thdiggie thdih thgick thgiggie thgih thkick thkickie thkih thtick thtickie thtih tick tickie tih
stripe: bipe bite bybie bye dipe dripe drybie drye dwipe dwybie dwye dybie dye gipe gybie gye ipe ite kipe kye kypie pipe pite pye pypie skripe skrybie skrye skrypie skwipe skwybie skwye skwypie stripe strybie strye strypie stwipe stwybie stwye stwypie thdripe thdrybie thdrye thdwipe thdwybie thdwye thgripe thgrybie thgrye thgwipe thkripe thkrye thkrypie thkwipe thkwye thkwypie thtripe thtrye thtrypie thtwipe thtwye thtwypie tipe tripe trye trypie twipe twye twypie tye typie ybie ypie
tree: dee deeie dree dreeie dwee dweeie ee eeee gee geeie gree greeie gwee gweeie kee keeie kree kreeie kwee kweeie tee teeie tree treeie twee tweeie
window: dinwo diwo indie indo ingie ingo inwo widdie widdo wiggie wiggo windie window wingie wingo wiwi
worm: erm ermie merm mermie muh mum mummie um ummie wermie worm wuh wum wummie
