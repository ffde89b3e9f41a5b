# The game's vocabulary. Each line has an ending, and then OPENING:WORD for each word that ends so.
# These are sounds and not letters: "k" opens both "cake" and "kale", and "steak" ends in "-ake".
# Words that sound alike (pear, pair) are one word, and have one spelling here.
# Players see these sounds, so each ending is written to read harmlessly after each of its openings.
-ab      bl:blab d:dab dr:drab fl:flab g:gab gr:grab j:jab k:cab kr:crab l:lab n:nab sk:scab sl:slab st:stab t:tab
-ack     b:back bl:black fl:flak h:hack j:jack kl:clack kr:crack kw:quack l:lack n:knack p:pack pl:plaque r:rack s:sack sh:shack sl:slack sm:smack sn:snack st:stack t:tack tr:track w:whack y:yak
-ail     b:bale br:braille d:dale f:fail fl:flail fr:frail g:gale gr:grail h:hail j:jail k:kale kw:quail m:mail n:nail p:pale r:rail s:sail sh:shale sk:scale sn:snail st:stale t:tail tr:trail v:veil w:whale
-ain     b:bane br:brain ch:chain d:deign dr:drain f:feign g:gain gr:grain k:cane kr:crane l:lane m:mane p:pain pl:plain r:rain s:sane sk:skein sl:slain spr:sprain st:stain str:strain sw:swain tr:train tw:twain v:vain w:wane
-air     b:bear bl:blare ch:chair d:dare f:fair fl:flair gl:glare h:hare k:care l:lair m:mare p:pear pr:prayer r:rare sh:share sk:scare skw:square sn:snare sp:spare st:stair sw:swear t:tear w:wear
-ake     b:bake br:brake dr:drake f:fake fl:flake h:hake k:cake kw:quake l:lake m:make r:rake s:sake sh:shake sl:slake sn:snake st:steak t:take w:wake
-aked    b:baked br:braked f:faked fl:flaked k:caked kw:quaked r:raked sl:slaked sn:snaked st:staked
-am      d:dam dr:dram gl:glam gr:gram h:ham j:jam k:cam kl:clam kr:cram l:lamb pr:pram r:ram sh:sham sk:scam skr:scram sl:slam sp:spam sw:swam tr:tram w:wham y:yam
-app     ch:chap fl:flap g:gap k:cap kl:clap l:lap m:map n:nap r:wrap s:sap skr:scrap sl:slap sn:snap str:strap t:tap tr:trap y:yap z:zap
-ape     dr:drape g:gape gr:grape j:jape k:cape kr:crepe n:nape sh:shape skr:scrape t:tape v:vape
-arred   b:bard ch:charred g:guard h:hard j:jarred k:card l:lard m:marred sh:shard sk:scarred sp:sparred st:starred t:tarred y:yard
-art     ch:chart d:dart f:fart h:heart k:cart m:mart p:part sm:smart st:start t:tart
-ash     b:bash br:brash d:dash fl:flash g:gash h:hash k:cash kl:clash kr:crash l:lash m:mash n:gnash r:rash s:sash sl:slash sm:smash spl:splash st:stash thr:thrash tr:trash
-ashed   b:bashed d:dashed fl:flashed g:gashed h:hashed k:cashed kl:clashed kr:crashed l:lashed m:mashed n:gnashed sl:slashed sm:smashed spl:splashed st:stashed thr:thrashed tr:trashed
-ate     b:bait d:date f:fate fr:freight g:gate gr:great h:hate kr:crate l:late m:mate p:pate pl:plate pr:prate r:rate s:sate sk:skate sl:slate sp:spate st:state str:straight tr:trait w:weight
-atter   b:batter ch:chatter f:fatter fl:flatter h:hatter kl:clatter l:latter m:matter n:natter p:patter pl:platter sh:shatter sk:scatter sp:spatter spl:splatter t:tatter
-aw      dr:draw fl:flaw j:jaw k:caw kl:claw kr:craw l:law m:maw n:gnaw p:paw r:raw s:saw sl:slaw str:straw th:thaw y:yaw
-azed    bl:blazed br:braised d:dazed f:fazed fr:phrased g:gazed gl:glazed gr:grazed h:hazed kr:crazed l:lazed pr:praised r:raised
-each    b:beach bl:bleach br:breach l:leech p:peach pr:preach r:reach skr:screech sp:speech t:teach
-eamed   b:beamed d:deemed dr:dreamed gl:gleamed kr:creamed r:reamed s:seemed sk:schemed skr:screamed st:steamed str:streamed t:teamed th:themed
-ed      b:bed bl:bled br:bread d:dead dr:dread f:fed fl:fled h:head l:led pl:pled r:red s:said sh:shed shr:shred sl:sled sp:sped spr:spread st:stead thr:thread tr:tread w:wed z:zed
-ee      b:bee br:brie f:fee fl:flea fr:free g:ghee gl:glee h:he j:gee k:key l:lee m:me n:knee p:pea pl:plea s:sea sh:she sk:ski skr:scree spr:spree t:tea thr:three tr:tree tw:twee w:wee y:ye
-eek     b:beak bl:bleak ch:cheek fr:freak g:geek gr:greek kl:clique kr:creek l:leek m:meek p:peak r:reek s:seek sh:chic shr:shriek skw:squeak sl:sleek sn:sneak sp:speak str:streak t:teak tw:tweak w:weak
-eel     d:deal f:feel h:heel k:keel kr:creel m:meal n:kneel p:peel r:real s:seal skw:squeal sp:spiel st:steel t:teal v:veal w:wheel z:zeal
-een     b:bean d:dean gl:glean gr:green j:gene k:keen kl:clean kw:queen l:lean m:mean pr:preen s:scene sh:sheen skr:screen spl:spleen t:teen tw:tween w:wean
-eer     b:beer ch:cheer d:deer f:fear g:gear h:here j:jeer kl:clear l:leer m:mere n:near p:pier r:rear s:sear sh:sheer sm:smear sn:sneer sp:spear st:steer t:tier v:veer w:weir y:year
-eet     b:beet bl:bleat ch:cheat f:feet fl:fleet gr:greet h:heat kl:cleat m:meat n:neat p:peat pl:pleat s:seat sh:sheet sk:skeet sl:sleet str:street sw:sweet t:teat tr:treat tw:tweet w:wheat
-eeze    b:bees br:breeze ch:cheese f:fees fl:fleas fr:freeze k:keys l:lees n:knees p:peas pl:please s:seas sk:skis skw:squeeze sl:sleaze sn:sneeze spr:sprees t:tease thr:threes tr:trees tw:tweeze w:wheeze
-elly    b:belly d:deli j:jelly sm:smelly t:telly w:welly
-erry    b:berry ch:cherry f:ferry m:merry p:perry sh:sherry t:terry v:very w:wherry
-ice     d:dice l:lice m:mice n:nice pr:price r:rice sl:slice sp:spice spl:splice thr:thrice tr:trice tw:twice v:vice
-ick     br:brick ch:chick fl:flick h:hick k:kick kl:click kr:crick kw:quick l:lick n:nick p:pick r:rick s:sick sl:slick st:stick t:tick th:thick tr:trick w:wick
-ickle   f:fickle n:nickel p:pickle pr:prickle s:sickle t:tickle tr:trickle
-ide     b:bide br:bride ch:chide d:dyed dr:dried fr:fried g:guide gl:glide h:hide kr:cried l:lied p:pied pl:plied pr:pride r:ride s:side sh:shied sl:slide sn:snide sp:spied str:stride t:tide tr:tried v:vied w:wide
-ig      b:big br:brig d:dig f:fig g:gig j:jig p:pig pr:prig r:rig spr:sprig sw:swig tr:trig tw:twig w:wig z:zig
-illed   b:billed ch:chilled dr:drilled f:filled fr:frilled g:guild gr:grilled k:killed m:milled shr:shrilled sk:skilled sp:spilled st:stilled sw:swilled t:tilled thr:thrilled tr:trilled w:willed
-ime     ch:chime d:dime gr:grime kl:climb kr:crime l:lime m:mime pr:prime r:rhyme sl:slime t:thyme
-ine     br:brine d:dine f:fine l:line m:mine n:nine p:pine s:sign sh:shine shr:shrine sp:spine st:stein sw:swine t:tine tw:twine v:vine w:wine
-ing     bl:bling br:bring d:ding fl:fling k:king kl:cling p:ping r:ring s:sing sl:sling spr:spring st:sting str:string sw:swing t:ting th:thing w:wing z:zing
-ink     bl:blink br:brink dr:drink f:fink kl:clink l:link m:mink p:pink pl:plink r:rink s:sink shr:shrink sk:skink sl:slink st:stink th:think w:wink z:zinc
-ip      bl:blip ch:chip d:dip dr:drip fl:flip gr:grip h:hip k:kip kl:clip kw:quip l:lip n:nip p:pip r:rip s:sip sh:ship sk:skip sl:slip sn:snip str:strip t:tip tr:trip w:whip y:yip z:zip
-ipped   bl:blipped ch:chipped d:dipped dr:dripped fl:flipped gr:gripped kl:clipped kr:crypt kw:quipped l:lipped n:nipped p:pipped r:ripped s:sipped sh:shipped sk:skipped skr:script sl:slipped sn:snipped str:stripped t:tipped tr:tripped w:whipped y:yipped z:zipped
-ite     b:bite bl:blight br:bright f:fight fl:flight fr:fright h:height k:kite kw:quite l:light m:mite n:knight pl:plight r:right s:sight sl:slight sm:smite sp:spite spr:sprite t:tight tr:trite w:white
-oast    b:boast d:dosed g:ghost gr:grossed h:host k:coast m:most p:post r:roast t:toast
-ock     bl:block ch:chock d:dock fl:flock fr:frock h:hock j:jock kl:clock kr:crock l:lock m:mock n:knock p:pock r:rock s:sock sh:shock sm:smock st:stock w:wok
-od      b:bod g:god k:cod kl:clod kw:quad m:mod n:nod p:pod pl:plod pr:prod r:rod s:sod sh:shod skw:squad tr:trod w:wad
-oh      b:beau bl:blow d:dough f:foe fl:flow g:go gl:glow gr:grow h:hoe kr:crow l:low m:mow n:no pr:pro r:roe s:sew sh:show sl:slow sn:snow st:stow t:toe thr:throw w:woe
-oiled   b:boiled br:broiled f:foiled k:coiled r:roiled s:soiled sp:spoiled t:toiled
-oked    ch:choked j:joked kl:cloaked kr:croaked p:poked s:soaked sm:smoked st:stoked str:stroked y:yoked
-old     b:bold d:doled f:fold g:gold h:hold k:cold m:mold p:polled r:rolled s:sold sk:scold skr:scrolled str:strolled t:told tr:trolled
-ole     b:bowl d:dole dr:droll f:foal g:goal h:hole k:coal m:mole n:knoll p:pole r:roll s:sole sh:shoal skr:scroll st:stole str:stroll t:toll tr:troll v:vole
-oo      b:boo bl:blue br:brew ch:chew d:do dr:drew fl:flu g:goo gl:glue gr:grew h:who k:coup kl:clue kr:crew l:loo m:moo n:gnu p:poo r:roux s:sue sh:shoe shr:shrew sk:skew skr:screw sl:slew st:stew str:strew t:two thr:threw tr:true w:woo y:ewe z:zoo
-oodle   d:doodle n:noodle p:poodle str:strudel
-oop     bl:bloop d:dupe dr:droop g:goop gl:gloop gr:group h:hoop k:coop kr:croup l:loop p:poop s:soup sk:scoop sl:sloop sn:snoop st:stoop sw:swoop tr:troop w:whoop
-oose    d:deuce g:goose j:juice l:loose m:mousse n:noose sl:sluice spr:spruce tr:truce y:use
-op      b:bop ch:chop dr:drop f:fop fl:flop gl:glop h:hop k:cop kl:clop kr:crop l:lop m:mop p:pop pl:plop pr:prop s:sop sh:shop sl:slop st:stop str:strop sw:swap t:top
-opped   b:bopped ch:chopped dr:dropped fl:flopped h:hopped k:copped kl:clopped kr:cropped l:lopped m:mopped p:popped pl:plopped pr:propped s:sopped sh:shopped sl:slopped st:stopped sw:swapped t:topped
-orn     b:born h:horn k:corn l:lorn m:mourn sh:shorn sk:scorn sw:sworn t:torn th:thorn w:worn
-ot      b:bot bl:blot d:dot g:got h:hot j:jot k:cot kl:clot l:lot n:knot p:pot pl:plot r:rot s:sot sh:shot sk:scot skw:squat sl:slot sn:snot sp:spot sw:swat t:tot tr:trot w:watt y:yacht
-out     b:bout d:doubt dr:drought fl:flout g:gout gr:grout kl:clout l:lout p:pout r:rout sh:shout sk:scout sn:snout sp:spout spr:sprout st:stout t:tout tr:trout
-ower    b:bower d:dower fl:flour gl:glower k:cower p:power s:sour sh:shower sk:scour t:tower
-own     br:brown d:down dr:drown fr:frown g:gown kl:clown kr:crown n:noun t:town
-uck     b:buck ch:chuck d:duck kl:cluck l:luck m:muck p:puck pl:pluck r:ruck s:suck sh:shuck sn:snuck st:stuck str:struck t:tuck tr:truck y:yuck
-ude     b:booed br:brewed ch:chewed d:dude f:food gl:glued k:cooed kl:clued kr:crude l:lewd m:mood n:nude pr:prude r:rude s:sued sh:shooed shr:shrewd skr:screwed sn:snood st:stewed str:strewed w:wooed
-uffed   b:buffed bl:bluffed ch:chuffed fl:fluffed h:huffed k:cuffed m:muffed p:puffed r:roughed sk:scuffed sl:sloughed sn:snuffed st:stuffed t:tuft
-umb     b:bum ch:chum d:dumb dr:drum g:gum gl:glum h:hum k:come kr:crumb m:mum n:numb pl:plum r:rum s:sum sk:scum skr:scrum sl:slum str:strum sw:swum t:tum th:thumb thr:thrum y:yum
-un      b:bun d:done f:fun g:gun n:nun p:pun r:run s:sun sh:shun sp:spun st:stun t:ton w:won
-unny    b:bunny f:funny h:honey m:money p:punny r:runny s:sunny
-ut      b:but g:gut gl:glut h:hut j:jut k:cut m:mutt n:nut p:putt r:rut sh:shut str:strut t:tut
-utter   b:butter fl:flutter g:gutter k:cutter kl:clutter m:mutter n:nutter p:putter sh:shutter sp:sputter spl:splutter st:stutter
-ye      b:buy d:dye dr:dry fl:fly fr:fry g:guy h:high kr:cry l:lie m:my n:nigh p:pie pl:ply pr:pry r:rye s:sigh sh:shy sk:sky sl:sly sp:spy spr:spry st:sty t:tie th:thigh tr:try v:vie w:why
