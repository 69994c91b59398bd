abbey ability absence abyss academy accent accident ace achievement acid acorn acre action activity
actor actress addition adult advantage adventure adverb advertisement affair afternoon agency
agenda agent agreement airline airplane airport aisle album alcove ale alien alley alligator ally
almond alphabet altar alternative ambition ambulance amendment amphipod ancestor anchovy anemone
angel angler animal ankle announcement ant antenna anthem antique antler anvil apartment ape
apology app appearance appetite apple application appointment apricot apron aquarium arc arcade
archer architect area arena argument ark army aroma arrangement arrival arrow art article artist
ash aspect assembly assessment asset assignment assistant association assumption astronaut athlete
atlas atmosphere atoll atom attic attitude attraction auction audience aunt author authority auto
autumn avenue avocado axe axle baby background backpack badge badger bagel bail baker bakery
balcony bale ball ballad ballet balloon ballot bamboo banana band bandage bandit banjo banner
barber bard barge barn barnacle baron barrel barrier baseball basin basket basketball bass batch
bath bathroom battery bay bazaar beach beacon bead beak bean beard beast beauty beaver bed bedroom
bee beech beep beer beet beetle beggar beginner beginning behavior behaviour being belief bell
belly belt bench beret berry bet bib bicycle bike bill billion bin birch bird birth birthday
biscuit bishop bit blade blanket blimp blip blizzard blob blog blouse blue blueberry boar boat body
bog bolt bond bone bonfire bonnet bonus bookcase boon boot booth border boss bottle bottom bough
boulder boundary bouquet bowl boy bracelet bracket brain branch brand brat bread breakfast breath
breeze brick bride bridge brook broom broth brother brow brownie buck bucket bud buddy budget
buffet bug bugle builder building bulb bull bun bunch bundle bunk bunny buoy burden burger burglar
bus bush business butcher butler butterfly button buyer byte cab cabbage cabin cabinet cable cad
cadet cafe cage cake calculation calculator calendar camel camera campaign campus can canal canary
candidate candle candy cane cannon canoe canopy canvas canyon capacity cape capital capsule captain
car caravan carbon card career carnival carol carpet carriage carrot cart carton cartoon case
castle cat category cauldron cave cavern cedar ceiling celebration celebrity cell cellar cello cent
center centre century cereal ceremony chair chamber champion chance channel chapel chapter
character charity chart chasm cheek cheese cheetah chef chemical cherry chest chick chicken chief
childhood chimney chimp chin chocolate choice choir chord chore chorus chum chunk church cinema
circuit circumstance circus citizen city clam clan class classic classroom clause claw clay clerk
client cliff climate clinic cloak clock clod closet cloth cloud clove clover clown club clue clump
cluster coal cobra cobweb coconut cocoon code coffee cog coin collar colleague collection college
colony column combination comedy comet comic comma commission commitment committee communication
community companion company comparison compass competition complaint component composer computer
concept concert conclusion condition cone conference connection consequence construction consumer
container contest context continent contract contribution convention conversation cookie coop
copepod coral cord core cork corner cost costume cot cottage couch council counter country county
couple coupon course court cousin cove cow cowboy coyote crab cracker cradle crag crane crate
crater crayon cream crease creation creature creek crest crevice crew crib cricket crime critic
crocodile crook crop crow crumb crust crystal cub cube cucumber cue culture cup cupboard cupcake
curb current curry curtain cushion custom customer cylinder cymbal dad daddy dagger dairy daisy dam
dancer danger database daughter dawn day deadline dealer death debt decade decision deck deed
defense definition degree delivery delta den dentist department depth descent description desert
designer desk dessert destination detail detective development device diagram diamond diary
dictionary difference difficulty digit dime dimension diner dinghy dinner dinosaur direction
director disaster disc disco discovery discussion disease dish disk distance district ditch diver
division doctor document doe dog doll dollar dolphin domain dome donkey donut door doorway dose
dove dozen dragon drama drawer drawing driver drone droplet drought drug dud duel duet duke dumbo
dumpling dune dungeon duo duty dwarf eagle ear earl earring earthquake easel economy eddy edge
edition editor eel effect effort egg ego eight elbow elder election element elephant elevator elk
elm ember emblem emerald emergency emission emotion emperor empire employee employer emu ending
enemy energy engine engineer entrance entry envelope environment epic episode equation era eraser
errand error essay estate eve evening event exam example exception exhibition expectation
expedition expense experiment expert explanation explorer explosion expression extension extra eye
eyebrow fable fabric facility fact factor factory fad failure fairy faith falcon family fang
fantasy fare farmer fashion fate father faucet fault favorite favourite fawn feat feather feature
fee feeling fellow female fence fern ferret ferry festival fever fib fiber fiction fiddle fief
field fig fighter fin finch finger fir firefly firework fist five fjord flake flame flamingo flank
flap flashlight flask flavor flavour flea fleet flight flipper flock floor flour flower fluid fluke
flute foal foe fog folder folk font food football forehead forest fork format formula fort fortress
fortune forum fossil foundation fountain four fowl fox fraction fragment freckle freedom freezer
frequency fridge friend friendship fringe frog front frontier frost fruit furnace future gab gadget
gaff gait gala galaxy gale gallery galley gallon game gang gap garage garden gardener garment gas
gate gear gecko gem gene general generation genie genius genre gesture geyser ghost giant gift gig
gill giraffe girl glacier glade gland glass glen glider globe glove gnat gnome goal goat goblet
goblin god goddess gong goodbye gorge gorilla government governor gown grain gram grandfather
grandma grandmother grandpa grape graph grass grate grave green grid grocery groove ground group
grove grub guest guild guitar gulf gull gully gum gun guppy guru gust gut gutter guy gym habit
habitat hair hall hallway halo ham hamburger hamlet hammock hamster handful handle harbor harbour
hare harmony harp hashtag hat haven hawk hazard hazel headache headline heart hearth heater heaven
hedge hedgehog heel height heir helicopter hello helm helmet helper hen herb herd hermit heron
herring hiccup highway hiker hill hinge hip hippo history hive hobby hog hole holiday hollow home
hood hoop horizon horn hornet horror horse hose hospital hotel hound hour house household hub hue
hulk hull human hump hundred hunk hunter hurricane husband husk hut hyena hymn iceberg icicle icon
idea ideal identity idiom idol igloo iguana illness illusion image imp impact impression
improvement inch incident income index individual industry infant ingredient initial injury ink
inlet inn input insect inspection instance instinct institution instruction instrument intention
interaction interview introduction invention inventor investigation investment investor invitation
iris island isle isopod item ivy jack jacket jaguar jail jar jaw jay jeep jelly jersey jet jetty
jewel jib jig jigsaw job jockey joint joker journal journalist journey joy judgment jug juice
jungle junior jury kangaroo kayak keel keeper keg kennel kernel kettle key keyboard kid kidney kiln
kilo kilt kimono kind king kingdom kiosk kit kitchen kite kitten kitty kiwi knee knight knob knoll
knuckle koala lab lace lad ladder ladle lady lagoon lair lake lamb lamp landlord landmark landscape
lane language lantern lapel laptop lark laser lash latch law lawn lawyer layer layout leader league
leash ledge leek leg legend lemon lemur length lens lentil leopard lesson letter lettuce level
lever liar liberty library license lid lifeboat lifestyle lifetime lighthouse lilac lily limb lime
limpet linen lion lip liquid liter liver lizard llama lob lobby lobster local location locker
locket lodge loft logo loin lollipop loon lord lorry loss lot lotion lottery lotus lounge lover
lullaby lump lunch lung luxury lyric machine magazine magician magnet magpie maid mailbox major
majority male mall mallet mammal mammoth manager manatee mane manner manor mansion manta mantle
manual maple marathon marble mare margin marina mariner marker market marlin marriage marsh mascot
mass mast mat mate material mattress mayor maze meadow meal meaning measurement meat mechanic
mechanism medal medicine meeting melody melon member memo memory menu merchant mercy merit mermaid
mesh message metal meteor meter method metre microphone microscope microwave midnight mile mill
million miner mineral minion minister mink minnow minor minority mint minute miracle mirror mission
mist mistake mite mitt mitten mixture moat mob mode model mole molecule mollusk mom moment mommy
monk monkey monopoly monster month monument mood moon moor moral morning morsel mosaic moss motel
moth mother motion motive motor motorcycle mound mountain mouth movement movie muffin mug mule mum
mummy mural muscle museum mushroom musician mussel mystery myth napkin narwhal nation native nature
navy nebula neck necklace needle neighbor neighborhood neighbour nephew nerve net nettle network
newspaper newt nib niche nickel niece night nightmare nine ninja nip node noise nomad noodle nook
noon norm nose notebook notion noun novel nugget nun nurse nursery nut nymph oak oar oat oath
objective obligation oboe observation obstacle occasion ocean octopus odor office officer official
ogre oil oink olive omelet omen one onion opal opera operation operator opinion opponent
opportunity option orange orb orca orchard orchestra orchid ore organ organism organization origin
ornament ostrich other otter ounce outcome outfit outlaw outlet outline output oval oven owl owner
oyster package packet pact page pail pain painter painting pair pal palace palm pan pancake panda
pane panel panther pantry papaya paper parade paragraph parcel parent parrot participant particle
partner party passage passenger passion passport password pastry pasture path patient patio pattern
paw pawn payment pea peach peacock peak peanut pear pearl pebble pecan pedal peg pelican pen
penalty pencil penguin penny pepper percentage performance period permission person personality
perspective pest petal phantom phase philosophy photo photograph phrase piano pickle picnic picture
pie piece pier pig pigeon piglet pike pill pillar pillow pine pineapple pint pioneer pip pipe
pirate pit pith pixel pizza plain plane planet plank plastic plate platform player playground plaza
plea pleasure plop plum plumber plume pocket pod poem poet poison pole policy politician poll polyp
pond pony poodle pool poppy population porch pore porpoise port portal portion portrait position
possession possibility postcard poster pot potion pouch powder power prairie prank prawn prayer
predator prediction preference preparation presentation president pressure pretzel price priest
prince princess principle printer priority prism prison prisoner prize problem procedure producer
product production profession professor profile profit program promotion proof property proposal
protein proverb province prow pub publication pudding puddle puffin pulley pulp puma pumpkin pun
pup pupil puppet puppy purpose purse pyramid python quail quality quantity quarry quart quarter
quay queen query quest queue quill quilt quirk quota rabbit raccoon racer rack racket radar radio
radish raft rafter rag rail railway rainbow raisin ramp ranch range ranger rapid rascal raspberry
rat ratio raven ravine ray razor reaction reader reality realm rebel receipt recipe rectangle red
reduction reed reef referee reference reflection region regulation relation relationship relative
relic religion remedy reporter reptile republic requirement researcher reservation resident
resolution resort resource response responsibility restaurant revenue revolution rhino rhythm rib
ribbon riddle rider ridge rift right rim rind rink rite ritual rival river road robe robin robot
rocket rod rodent rodeo rogue role romance roof rook room rooster root rope rose route routine
rover ruby rudder rug ruler rumor rune rung runner runway rut sac sack saddle safari saga sage
sailor saint sake salad salary sale salon salt sand sandal sandwich sapphire sardine sash satellite
sauce saucer sauna sausage scab scallop scarf scenario scene scent scheme scholar school schooner
science scientist scone scooter scorpion screen script sculpture sea seabed seagull seahorse seam
seashell season seaweed second secret secretary sect section sector seed seesaw segment selection
seller senator senior sensation sensor sentence sequel sequence serpent servant server service
session setting seven shack shadow shaft shampoo shanty shard shark shawl sheet shell shepherd
sheriff shin shipwreck shirt shoal shoe shore shot shoulder shovel shrew shrimp shrine shrub
shutter shuttle sibling side sidewalk sieve sight signal signature silk sill silo singer siphon sir
siren sister site situation six size skater skeleton skiff skill skin skipper skirt skull skunk sky
slab slat slate sled sleeve sleigh slipper slit slogan slope slot sloth slug snack snail snake
sneaker snorkel snout snowball snowflake soap society sock socket soda sofa soil soldier sole solid
solo solution son song sonnet sorrow soul soup source space spade sparrow speaker spear spec
specialist speck speech sphere spice spider spike spine spiral spire spirit sponge spool spoon
spore sport spouse spout spruce square squid squirrel stable stadium staff stag stage stair stake
standard stanza starter statement station statue steak steed steeple stem stew steward sticker
stone stool stork storm story stove strait strand stranger strategy straw strawberry street
strength string stripe structure stub student studio stump stunt style subject submarine substance
suburb subway success sucker sugar suggestion suitcase suite sultan summary summer summit sun
sunflower sunrise sunset supermarket supper supporter surfer surgeon surgery survivor swamp swan
sweater sweet swimmer sword syllable symbol symphony symptom syrup system tab table tablet taco
tactic tad tadpole tail tailor tale talent talon tang tank tarp tart task tavern taxi tea teacher
teacup team teapot teaspoon technique technology teddy tee teen teenager telephone telescope
television temper temperature tempest temple tempo ten tenant tendency tension tent tentacle term
tern terrace territory texture theater theatre theft theme theory therapy thicket thigh thimble
thing third thistle thorn thought thousand threat three throat throne thumb ticket tide tier tiger
tile timber timer tin tissue title toad toaster toddler toe toffee toga toilet token toll tomb ton
tone tongue tool toothbrush topic torch torrent tortoise tot total toucan tourist tournament towel
tower town toy tractor trader tradition tragedy trailer trait tram transition translation traveler
trawler tray treasure treatment treaty tree trench trend tress trial triangle tribe trio triumph
troll trolley trombone troop trophy truck trumpet trunk truth tub tuba tube tuft tulip tuna tunnel
turf turkey turnip turret turtle tusk tutor tutu tweet twig twin two typhoon typist typo ukulele
umbrella uncle unicorn uniform union unit universe university urchin urn user vacation vaccine
vacuum valley valve vampire van vapor variable variation variety vase vat vault vegetable vehicle
veil vein vendor vent venue verb verdict verse version vessel vest vet veteran vial victim victory
video viewer villa village villain vine viola violet violin viper virtue virus visa vision visitor
visor vista visual vitamin vocabulary voice void volt volume vortex vowel voyage vulture wad wafer
waffle wage wagon waist waiter wall wallet walnut walrus wand war ward wardrobe warehouse warning
warrior wart wasp waterfall watermelon way weakness weapon weasel web website wedding wedge weed
week weekend weight well whale wharf wheel whim whirlpool whisker wick widow width wig willow
windmill window wine wing winner winter wire wisp wit witch wizard woe wok wombat wood word worker
workplace workshop world worm wreath wren wrench wrist writer yacht yak yam yard yarn year yellow
yeti yogurt yoke yolk youth zebra zero zipper zone zoo
