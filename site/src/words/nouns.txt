aardvark abbey abdomen ability absence abyss academy accent accident ace achievement acid acorn
acre action activity actor actress ad adage adder addict addition admiral adult advantage adventure
adverb advertisement affair afternoon agency agenda agent agreement aircrew airline airplane
airport airship aisle albatross album alcove ale algorithm alien allergy alley alligator ally
almond alphabet altar alternative ambition ambulance amendment amphibian amphipod ancestor anchovy
anemone angel angler animal ankle announcement ant antelope antenna anthem antique antler anvil
apartment ape aperture apology app appearance appetite apple application appointment apricot apron
aquarium arc arcade archer architect area arena argument ark armadillo armchair army aroma
arrangement array arrival arrow art article artifact artist ash aspect assembly assessment asset
assignment assistant association assumption asteroid astronaut athlete atlas atmosphere atoll atom
attic attitude attraction attribute auction audience aunt author authority auto autumn avenue
avocado axe axle baboon baby backbone background backpack backyard badge badger bagel bail baker
bakery balcony bale ball ballad ballet balloon ballot bamboo banana band bandage bandit banjo
banner barb barber bard barge barn barnacle baron barracuda barrel barrier baseball basement basin
basket basketball bass batch bath bathroom bathtub baton battery bay bazaar beach beacon bead
beagle beak bean beanie beard beast beauty beaver bed bedroom bee beech beehive beep beer beet
beetle beggar beginner beginning behavior behaviour being belief bell belly belt bench beret berry
bet beverage bib bicycle bike biker bikini bill billion bin birch bird birth birthday biscuit
bishop bit blackbird blade blanket blazer blender blimp blip blister blizzard blob blog blouse blue
blueberry blueprint boar boat body bog boiler bolt bond bone bonfire bongo bonnet bonus bookcase
bookshop boon boot booth border boss bottle bottom bough boulder boundary bouquet bowl boxer boy
boyfriend brace bracelet bracket brain branch brand brat bread breakfast breath breeze brick bride
bridge brigade brook broom broth brother brow brownie buck bucket bud buddy budget buffet bug bugle
builder building bulb bull bullet bumper bun bunch bundle bungalow bunk bunny buoy burden burger
burglar burrito bus bush business butcher butler buttercup butterfly button buyer byte cab cabbage
cabin cabinet cable cache cad cadet cafe cage cake calculation calculator calendar camel camera
campaign campfire campus can canal canary candidate candle candy cane cannon canoe canopy canteen
canvas canyon capacity cape capital capsule captain car carafe caravan carbon carcass card cardigan
career carnival carol carpet carriage carrot cart carton cartoon cascade case cashew cassette caste
castle cat cataract category caterpillar cathedral cauldron cave cavern cedar ceiling celebration
celebrity cell cellar cello cent center centipede centre century cereal ceremony chair chamber
chameleon champion chance channel chapel chapter character charity chart chasm checkpoint cheek
cheese cheesecake cheetah chef chemical cherry chest chestnut chick chicken chief childhood chimney
chimp chin chipmunk chocolate choice choir chord chore chorus chum chunk church cicada cinema
circuit circumstance circus citizen city clam clan class classic classroom clause claw clay cleft
clerk client cliff climate climber clinic cloak clock clod closet cloth cloud clove clover clown
club clue clump cluster coal coastline cobra cobweb cockpit cocktail coconut cocoon code coffee
coffin cog coin collar colleague collection college colon colony column comb combination comedy
comet comic comma commission commitment committee communication community companion company
comparison compass competition complaint compliment component composer compound computer concept
concert conclusion condition conductor cone conference connection consequence construction consumer
container contest context continent contract contribution convention conversation convoy cooker
cookie coop copepod coral cord core cork corner corridor cost costume cot cottage couch cougar
council counter country county couple coupon course court cousin cove cow cowboy coyote crab
cracker cradle crag crane crate crater crayon cream crease creation creature creek crest crevasse
crevice crew crib cricket crime critic crocodile crook crop crossword crow crumb crust crystal cub
cube cuckoo cucumber cue culture cup cupboard cupcake curb current curry curtain cushion custom
customer cutter cyclone cylinder cymbal dad daddy dagger dairy daisy dam dancer dandelion danger
database daughter dawn day daydream daze deadline dealer death debt decade decimal decision deck
deed defect defense definition degree deity delivery delta demon den density dentist department
depth descent description desert designer desk dessert destination detail detective developer
development device devil diagram dialect dialogue diameter diamond diary dictionary difference
difficulty digit dilemma dime dimension dimple diner dinghy dingo dinner dinosaur diploma direction
director directory disaster disc disco discovery discussion disease dish disk distance district
ditch diver division doctor document dodo doe dog doll dollar dolphin domain dome donkey donut door
doorbell doorway dormitory dose doughnut dove dozen dragon dragonfly drama drawback drawer drawing
dreamer dredger dresser driver driveway drone droplet drought drug drummer duchess duckling dud
duel duet duke dumbo dumpling dune dungeon duo duty dwarf dynamo eagle ear earl earring earthquake
earthworm easel eclipse economy eddy edge edition editor eel effect effort egg eggplant ego eight
elbow elder election elegy element elephant elevator elk elm ember emblem emerald emergency
emission emotion emperor empire employee employer emu ending enemy energy engine engineer enigma
entrance entry envelope environment epic episode equation equator era eraser errand error
escalator essay estate eve evening event ewe exam example exception exhibition expectation
expedition expense experiment expert explanation explorer explosion expression extension extra eye
eyeball eyebrow eyelash eyelid fable fabric facet facility fact factor factory fad failure fairy
faith falcon family fang fantasy farce fare farmer fashion fate father faucet fault favorite
favourite fawn feat feather feature fee feeder feeling fellow female fence fern ferret ferry
festival fever fib fiber fiction fiddle fief field fig fighter fin finale finch finger fingertip
fir firefly fireplace firework fist five fjord flake flame flamingo flank flap flashlight flask
flavor flavour flea fleet flight flipper flock floor flour flower fluid fluke flute foal foe fog
folder folk font food football footprint footstep forehead forest fork format formation formula
fort fortress fortune forum fossil foundation foundry fountain four fowl fox fraction fragment
freckle freedom freeway freezer frequency fresco fridge friend friendship fringe frisbee frog front
frontier frost fruit funnel furnace future gab gadget gaff gait gala galaxy gale gallery galley
gallon game gamer gang gap garage garden gardener garment gas gate gateway gazelle gazette gear
gecko gem gene general generation generator genie genius genre gerbil gesture geyser ghost giant
gift gig gill giraffe girl girlfriend glacier glade gland glass glen glider glitch globe glove gnat
gnome goal goat goblet goblin god goddess gong goodbye gopher gorge gorilla government governor
gown grain gram grandfather grandma grandmother grandpa grape graph grass grasshopper grate grave
graveyard green greenhouse grid griffin grocery groove grotto ground group grove grub guest guild
guitar gulf gull gully gum gun guppy guru gust gut gutter guy gym habit habitat hair haircut hall
hallway halo ham hamburger hamlet hammock hamster handbag handful handle handshake hanger harbor
harbour hare harmony harp harpoon hash hashtag hat hatchet haven hawk hazard hazel headache header
headlight headline headphone heart hearth heater heaven hedge hedgehog heel height heir helicopter
hello helm helmet helper hen herb herd hermit heron herring hexagon hiccup highland highway hiker
hill hillside hinge hip hippo history hive hobby hog holder hole holiday hollow home homeland
homonym hood hoodie hookup hoop horizon horn hornet horror horse hose hospital hostage hotdog hotel
hound hour house household hub hue hulk hull human hummingbird hump hundred hunk hunter hurdle
hurricane husband husk hut hyena hymn iceberg icicle icon idea ideal identity idiom idol igloo
iguana illness illusion image imp impact impression improvement impulse inch incident income index
individual industry infant ingredient initial injury ink inkling inlet inn input insect inspection
instance instinct institution instruction instrument integer intention interaction interlude
interval interview introduction invention inventor investigation investment investor invitation
iris island isle isopod item ivy jack jackal jacket jackpot jaguar jail jalopy jar jaw jay jeep
jelly jersey jester jet jetty jewel jib jig jigsaw job jockey joint joker journal journalist
journey joy judgment jug juice jumper jungle junior junkyard jury kangaroo kayak keel keeper keg
kennel kernel kettle key keyboard keyhole keyword kid kidney kiln kilo kilt kimono kind king
kingdom kingfisher kiosk kit kitchen kite kitten kitty kiwi knee knight knob knoll knuckle koala
lab lace lad ladder ladle lady ladybug lagoon lair lake lamb lamp landlord landmark landscape
landslide lane language lantern lapel laptop lark laser lash lasso latch latitude latte law lawn
lawyer layer layout leader leaflet league learner leash ledge leech leek leg legacy legend lemon
lemur length lens lentil leopard lesson letter lettuce level lever liar liberty library license lid
lifeboat lifeguard lifeline lifestyle lifetime lighthouse lilac lily limb lime limo limpet linen
lion lip liquid listener liter liver lizard llama lob lobby lobster local location locker locket
locust lodge loft logo loin lollipop lollypop longing longitude lookout loon loophole lord lorry
loss lot lotion lottery lotus lounge lover lullaby lump lunch lung luxury lyre lyric macaw machine
magazine magician magnet magnitude magpie maid mailbox major majority male mall mallet mammal
mammoth manager manatee mane manner manor mansion manta mantis mantle manual maple marathon marble
mare margin marina mariner marker market marlin marriage marsh mascot mass mast mat mate material
mattress mayor maze meadow meal meaning measurement meat meatball mechanic mechanism medal medicine
meerkat meeting melody melon member memo memory menu merchant mercy merit mermaid mesh message
metal metaphor meteor meter method metre microphone microscope microwave midnight mile milestone
milkshake mill million miner mineral minim minion minister mink minnow minor minority mint minute
miracle mirror miser mission mist mistake mite mitt mitten mixture moat mob mode model module mole
molecule mollusk mom moment mommy monk monkey monopoly monster month monument mood moon moonbeam
moor moral morning morsel mosaic moss motel moth mother motion motive motor motorcycle motorway
mound mountain mouth movement movie muffin mug mule mum mummy mural muscle museum mushroom musician
mussel muzzle mystery myth napkin narwhal nation native nature navy nebula neck necklace necktie
needle neighbor neighborhood neighbour nephew nerve net nettle network newspaper newt nib niche
nickel nickname niece night nightmare nine ninja nip node noise nomad noodle nook noon norm nose
nostril notebook notion noun novel novice nozzle nugget nun nurse nursery nut nymph oak oar oat
oath objective obligation oboe observation obstacle occasion ocean octagon octave octopus odor
office officer official ogre oil oink ointment olive omelet omen one onion opal opera operation
operator opinion opponent opportunity option oracle orange orb orca orchard orchestra orchid ore
organ organism organization origin ornament ostrich other otter ounce outcome outfit outing outlaw
outlet outline outlook outpost output oval oven overcoat owl owner oyster package packet pact
padlock page pageant pail pain painter painting pair pal palace palm pan pancake panda pane panel
panther pantry papaya paper parachute parade paragraph parameter parasite parcel parent parrot
participant particle partner party passage passenger passion passport password pastry pasture
patent path pathway patient patio pattern pavement paw pawn payment payoff pea peach peacock peak
peanut pear pearl pebble pecan pedal peg pelican pen penalty pencil pendulum penguin peninsula
penny pepper percentage performance period perk permission person personality perspective pest
petal phantom phase pheasant philosophy photo photograph phrase pianist piano pickle picnic picture
pie piece pier pig pigeon piglet pike pilgrim pill pillar pillow pinball pine pineapple pint pinup
pioneer pip pipe pirate pit pitcher pith pixel pizza plain plane planet plank plastic plate plateau
platform player playground playmate plaza plea pleasure plop plum plumber plume pocket pod podcast
podium poem poet poison pole policy politician poll polyp pompom pond pony poodle pool poppy
population porch porcupine pore porpoise port portal portfolio portion portrait position possession
possibility postcard poster posture pot potion pouch powder power prairie prank prawn prayer
predator prediction preference prefix preparation presentation president pressure pretzel price
priest prince princess principle printer priority prism prison prisoner prize problem procedure
producer product production profession professor profile profit program promotion prompt proof
property prophecy prophet proportion proposal protein proverb province prow proxy pub publication
puck pudding puddle puffin pulley pulp puma pumpkin pun pup pupil puppet puppy purpose purse
puzzler pylon pyramid python quail quality quantity quarry quart quarter quay queen query quest
queue quill quilt quirk quiver quota rabbit raccoon racecar racer rack racket radar radio radish
raft rafter rag rail railway rainbow raindrop rainforest raisin ramp ranch range ranger rapid
rascal raspberry rat ratio rattlesnake raven ravine ray razor reaction reader reality realm rebel
receipt receiver recipe rectangle red redhead reduction reed reef referee reference reflection
refugee region regulation rehearsal relation relationship relative relic religion remedy reminder
rental replica reporter reptile republic requirement researcher reservation reservoir resident
resolution resort resource response responsibility restaurant revenue revolution rhino rhythm rib
ribbon riddle rider ridge rift right rim rind ringlet rink riot rite ritual rival river riverbed
road roadway robe robin robot rocket rod rodent rodeo rogue role roller romance roof rooftop rook
room roommate rooster root rope rose route routine rover rowboat ruby rudder rug ruler rumor rune
rung runner runway rut sac sack saddle safari saga sage sailboat sailor saint sake salad salary
sale salon salt sand sandal sandbox sandwich sapling sapphire sardine sash satchel satellite sauce
saucer sauna sausage savage saxophone scab scallop scanner scarecrow scarf scenario scene scent
scheme scholar school schooner science scientist scone scooter scope scorpion screen script
sculpture sea seabed seabird seafarer seagull seahorse seam seashell seashore season seaweed second
secret secretary sect section sector seed seesaw segment selection seller semester senator senior
sensation sensor sentence sequel sequence sermon serpent servant server service session setting
seven shack shadow shaft shampoo shamrock shanty shard shark shawl sheet shell shepherd sheriff
shin shipment shipwreck shirt shoal shoe shopper shore shoreline shortcut shot shoulder shovel
shrew shrimp shrine shrub shutter shuttle sibling side sidewalk sieve sight signal signature silk
sill silo singer siphon sir siren sister site situation six size skateboard skater skeleton skiff
skill skin skipper skirt skull skunk sky skyline skyscraper slab slat slate sled sleeper sleeve
sleigh slider slipper slit slogan slope slot sloth slug smoothie snack snail snake snapper snapshot
sneaker snorkel snout snowball snowflake snowstorm soap society sock socket soda sofa soil soldier
sole solid solo solution son song sonnet sorrow soul soup source souvenir space spaceship spade
sparrow spatula speaker spear spec specialist speck spectacle spectator speech sphere spice spider
spike spindle spine spinner spiral spire spirit sponge spool spoon spore sport spotlight spouse
spout sprinter sprite spruce square squid squirrel stable stadium staff stag stage stair staircase
stairway stake stallion standard stanza staple starter statement station statue steak steamer steed
steeple stem stew steward stewardess sticker stinger stone stool stopper stork storm story stove
strait strand stranger strategy straw strawberry streamer street strength striker string stripe
structure stub student studio stump stunt style subject submarine substance suburb subway success
sucker sugar suggestion suitcase suite sultan summary summer summit sun sunbeam sundae sunflower
sunrise sunset supermarket supper supporter surfboard surfer surgeon surgery survivor swamp swan
sweater sweet swimmer sword syllable symbol symphony symptom syrup system tab table tablet taco
tactic tad tadpole tail tailor tale talent talon tang tangent tank tapestry tarp tart tartan task
tavern taxi tea teacher teacup team teammate teapot teaspoon technique technology teddy tee teen
teenager telephone telescope television temper temperature tempest temple tempo ten tenant tendency
tension tent tentacle term tern terrace territory textbook texture theater theatre theft theme
theory therapy thermometer thicket thigh thimble thing third thistle thorn thought thousand threat
three thriller throat throne thumb ticket tide tier tiger tile timber timeline timer tin tissue
title toad toaster toddler toe toffee toga toilet token toll tomb ton tone tongue tool toolbox
toothbrush topic topping torch torrent tortoise tot total toucan tourist tournament towel tower
town toy tractor trader tradition tragedy trailer trait tram trampoline transition translation
traveler trawler tray tread treasure treatment treaty tree treetop tremor trench trend tress
trestle trial triangle tribe trident trinket trio triumph troll trolley trombone troop trophy truck
trumpet trunk truth tsunami tub tuba tube tuft tulip tuna tunnel turf turkey turnip turret turtle
tusk tutor tutorial tutu tuxedo tweet tweezer twig twin twister two typewriter typhoon typist typo
ukulele umbrella uncle undertone unicorn uniform union unit universe university urchin urn user
utensil vacation vaccine vacuum valentine valley valve vampire van vapor variable variation variety
vase vat vault vegetable veggie vehicle veil vein vendor vent venue verb verdict verse version
vertebrate vessel vest vet veteran vial vibration victim victory video viewer villa village villain
vine vineyard viola violet violin viper virtue virus visa vision visitor visor vista visual vitamin
vocabulary voice void volt volume vortex vowel voyage voyager vulture wad wafer waffle wage wagon
waist waiter waitress wall wallet walnut walrus wand wanderer war ward wardrobe warehouse warning
warrior wart washer wasp watcher waterfall waterline watermelon waterway way weakness weapon weasel
weaver web website wedding wedge weed week weekend weight well wetland whale whaler wharf wheel
wheelchair whim whirlpool whisker wick widow width wig wildcat willow windmill window windpipe wine
wing wingspan winner winter wire wisp wit witch wizard woe wok wombat wood woodpecker word worker
workout workplace workshop world worm wrapper wreath wrecker wren wrench wrist writer xylophone
yacht yak yam yard yarn year yellow yeti yogurt yoke yolk youth yuppie zebra zeppelin zero zipper
zone zoo
