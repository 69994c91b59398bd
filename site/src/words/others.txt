aback aboard about above abroad abrupt absent absolute absolutely abstract absurd abundant abyssal
academic accurate across active actual actually acute ad additional adept adequate admit admits
admitted admitting adorable adrift ads adverse advice afar affection afloat afraid aft after
afterward afterwards again against aggressive agile aglow ago agony ah aha ahead ahoy aircraft ajar
akin alas algae algebra alike alive all almost aloft aloha alone along alongside aloof aloud alpha
already alright also alternate although altogether always am amateur amber amid among ample an
analysis ancient and anew annual another anxiety anxious any anybody anyhow anymore anyone anything
anyway anywhere apart apparent apparently applause appropriate approval apt aqua aquatic arctic are
arid arisen armor arose around artificial artistic as ashamed ashore aside asleep assistance astern
astray at ate athletic atomic atop attention attractive auburn audio authentic automatic available
avast avid aware awareness awash away awe awesome awful awfully awhile awkward awoke axis aye azure
backward backwards bacon bacteria bad badly baggage barefoot barely barley barren bashful basic
basically basil be beautiful beautifully became because bedtime beef been before began begin begins
begun behalf behind behold beige beloved below beneath bent beside besides best beta better between
beware beyond bingo biology bison bitten bitter bizarre blank bled blew blind bliss blond blonde
blood blown boldly born borne both bought bound brass bravely bravery bravo bred briefly brightly
brilliant brine broccoli broke broken bronze brought brunch brutal buffalo built bulk buoyant burnt
but by bye cacti cactus calf calmly calves came candid cannot capable caramel cardboard carefree
careful carefully careless cargo carp casual cattle caught caution cautious celery cement central
certain certainly chalk chaos cheerful chemistry chess child children chili china chose chosen
chrome cider cinnamon circular citrus civic civil classical clearly clever clockwise closely
clothes clothing clung cobalt cocoa cod cola colorful colossal combat comfortable comfy commerce
commercial commit commits committed committing common commonly compact completely complex concrete
confidence confident confusion conscious consistent constant constantly content control controlled
controlling controls convenient copper corn correctly cosmic cosmos costly cotton could courage
creative crept crimson crises crisis critical crucial cruel cultural cunning curiosity curious
currently custard cuttlefish cyan daily dangerous darkness darling data daylight daytime dazed dead
dealt debris decaf decent deeply deer definite definitely delicate delicious delightful democracy
desperate despite destiny dew dice did diet different differently difficult digital dignity dimly
dire directly dirt dismal distant distinct diverse divine do does doing domestic done dormant
dorsal dough down downhill downstairs downstream downtown downward downwards dramatic drank drawn
dreadful dreamt drew driven drove drunk dual due dug duly during dusk dwelt dynamic each eager
eagerly earnest earth easily east eastern eaten ebony echo echoed echoes echoing economic edible
education effective efficient eighteen eighth eighty either elastic elderly electric electricity
electronic elegant eleven elf elite else elsewhere elves emit emits emitted emotional emphasis
enamel endless enormous enough entire entirely equally equip equipment equipped especially essence
essential eternal ethical even evenly eventually ever every everybody everyday everyone everything
everywhere evidence evident evil exact exactly excellent except excess excitement existence exotic
expensive extent external extinct extreme extremely fab fabulous fairly faithful fallen false fame
familiar famous fantastic far faraway farewell farther farthest fatal fauna fearful fearless fed
feeble feedback feet fell felt fertile festive fez fiery fifteen fifth fifty final finally
financial finite firmly first fitness fled flesh flew flexible flint flora floral flotsam flown flu
fluent fluff flung flux folly foolish foot for forbade forbid forbidden fore foreign forever
forgave forget forgets forgetting forgiven forgot forgotten formal former forth fortunate forty
forward forwards fought foul fourteen fourth fragile fragrant frank frantic freely freight frequent
frequently fright fro frolic from froth froze frozen frugal fudge fully fun fungi fungus furious
furniture further furthest fury futile fuzz garbage garlic gave gee geese generally generous gently
genuine geography geology geometry ghostly gigantic ginger given gladly glee global gloom glorious
glory gloss go goes goggles going gold golden goldfish golf gone goo good goodness goods gooey
goose gorgeous gosh got gotten graceful gradual gradually grammar granite grateful gratitude gravel
gravity gravy greatly greed grew grief grit grown growth guidance guilt ha had haiku half halfway
halibut halves handsome happily happiness hardly hardware harmful harmless has haste have having
havoc hay haze he health heard heavily held helpful helpless hence her here hero heroes heroic hers
herself hey hi hid hidden him himself his historic historical hmm hockey holly homework honest
honestly honesty honey hoof hooray hooves hopeful hopefully hopeless horrible horrid hostile hourly
how however huh humid humor humour hung hunger hydrogen if ill illegal imaginary imagination
immediate immediately immense immune importance important impossible in indeed independent indigo
indoor indoors infinite infinity informal information inland inner innocent inside insight instant
instantly instead insurance intact intelligence intelligent intense intent interior internal
international internet into invisible inward ion ions irony is it its itself ivory jade jagged jazz
jealous jeans jellyfish jetsam jinx joyful joyous judo jumbo junk just justice karate karma kelp
kept ketchup khaki kin kindly kindness knack knelt knew knife knives knowledge known krill laid
lain largely larva larvae lately lateral latter laundry lava lavender lavish lax leaf leapt learnt
least leather led left legal leisure lemonade lent less lesser lest liberal lice life lifelong
lightly lightning likewise limbo linear lit literal literally literature litter little loaf loaves
logic logical lone lore lost loudly loyal loyalty luck luckily luggage lumber luminous lunar lynx
macaroni made madly madness magenta magic magical magma magnetic magnificent main mainly maize
majestic malt mama man management mango mangoes mankind many marine maroon massive math maths mauve
maximum may maybe mayhem me meant meanwhile media medical medium men mental mere merely met mice
mid midday middle midst might military mimic mini minimal minimum minus mirth mischief miserable
misery mistaken mobile moderate modern modest moisture momentum monarch monarchs money mono monthly
moonlight moonlit moose more moreover mosquito most mostly motto mouse much muck mud multiple murk
music musical must mustard mutual my myself mysterious mystic naive namely national natural
naturally nautical nautilus naval nay nearby nearly neatly necessary nectar negative neither neon
nervous neutral never newly news next nicely nigh nightly nil nineteen ninety ninth no nobody none
nonsense nope nor normal normally north northern not notable nothing now nowhere nuclear null numb
numerous nutmeg nylon oasis oatmeal obscure obvious obviously occur occurred occurring occurs
oceanic octopi oddly of off offshore oft often oh ohm ok okay omega omit omits omitted on once
ongoing online only onto onward onwards onyx ooh oops opaque openly opposite optical optimal or
oral ordinary organic origami original originally ornate otherwise ouch ought our ours ourselves
out outdoor outdoors outer outside outward over overall overboard overcame overdue overhead overlap
overly overnight overseas ox oxen oxygen ozone paid painful pajamas panic papa paradise parallel
parsley partial particular partly passive past pasta pastel patience patrol peace peaceful peculiar
people pep per percent perfectly perfume perhaps peril permanent permit permits permitted personal
petrol phew phony physical physics pinky placid plaid plankton plaster playful pleasant plenty
plumb plural plus plush poetic poetry polar police politely political politics polka pollen polo
pomp poorly popcorn popular pork porridge portable posh positive possible possibly potato potatoes
potent potential pottery poverty powerful practical precious precise precisely prefer preferred
prefers presence previous previously pride primary prime prior privacy private pro probable
probably professional profound prone propel propelled propeller propels proper properly prose
proudly proven public punk puny purely purple quartz quickly quietly quite quiz quizzes radiant
radical radius ragged ran random rang rapidly rarely rash rather rational readily real realistic
really reasonable recent recently recess reckless recovery redo refer referred refers refuge regal
regret regrets regular regularly relevant reliable relief reluctant remarkable remote repel reset
resets responsible retail revenge reverb rice ridden ridiculous rigid risen robust rode romantic
rotten roughly royal rubber rubbish rubble rugby rugged rum rural rustic rye sacred sadly sadness
safely safety said salmon salsa same sang sank sap sat saw scarlet scenery scenic scissors scuba
seafood seaside seaward secretly security seldom self selfish selves sensible sensitive sent serene
series serious seriously sesame seventeen seventh seventy several severe sewn shaken shall shame
sharply she sheep sheer shelf shellfish shelves shone shook shortly should shown shrank shrill
shrunk shy shyly sideways significant silence silent silently silt silver silvery similar simply
since sincere single sixteen sixth sixty slack slain slang sleet slender slept slid slightly slime
slippery slowly sludge slung slush sly smog smoothly so sober soccer social softly software solar
sold solely solemn solitude some somebody someday somehow someone something sometime sometimes
somewhat somewhere sonar sonic soot sought south southern soy spaghetti spat special species
specific spectrum sped spelt spent spilt spinach splendid spoke spoken sprang sprung spry spun
squad stamina stardust starfish starlight static status steadily stealth steel stellar stereo
stingray stole stolen stomach stomachs stood straight strangely strode strongly struck strung
stubborn stuck stung sub sublime successful such sudden suddenly suede sufficient suitable sullen
sung sunk sunken sunlight sunlit sunshine super superb superior supple supreme surely surplus
surreal survival sushi swag swagger swam sweetly swept swiftly swollen swordfish swore sworn swum
swung symmetry sympathy sync tact taken tango taught taut teal teamwork technical tedious teeth
temporary tender tennis tenth tepid terrible terribly terrific terror than thankful that the thee
their theirs them themselves then there thereby therefore thermal these they thief thieves thirst
thirteen thirty this thorough those thou though thoughtful threw thrice through throughout thrown
thus thy thyme tidal tightly till timeless timely timid tiptoe to today tofu together told tomato
tomatoes tomorrow tonic tonight too took tooth topaz tore torn tornado torpedo totally toward
towards toxic traditional traffic tragic tranquil transfer transfers transit transparent trash trek
treks tremendous trivia trivial trod tropical trousers trout truce truly turbo turquoise tweed
twelfth twelve twenty twice twilight twine typical typically ugh ultimate ultra unable unaware
uncommon under undergo underground underneath undersea understood undertow underwater undid undo
undone uneasy uneven unexpected unfair unhappy unholy unique universal unkind unknown unless unlike
unlikely unlucky unreal unsafe unseen unsure untidy until unto untrue unused unusual unwell up
upbeat upheld uphill upon upper upright upset upsets upside upstairs upstream upward upwards urban
urgent us usage useful useless usual usually utmost utterly vacant vain valiant valid valor
valuable vanilla various vastly vegan velocity velvet verbal verge versus vertical verve very via
vibe vibes vibrant vice vigor vile vinegar vintage vinyl violent viral virtual visible vital vivid
vocal volcano volcanoes warmly warmth was watery wayward we wealth wed wee weekly welfare went wept
were west western what whatever wheat whee when whenever where whereas wherever whether which
whichever whiff while whimsy whiz who whoa whoever whole wholly whom whose why wicked widely wife
wilderness wildlife wildly will willing wills wily wireless wisdom wisely wistful with withdrew
within without wives woke woken wolf wolves woman women won wonderful wondrous wooden woodland woof
wool wore worldwide worn worse worst worth would wove woven wrath written wrong wrote wrung wry yay
yeah yearly yeast yen yep yes yesterday yet yew yin yip yippee yo yoga yon yonder you your yours
yourself youthful yoyo yuck yum yup zeal zen zenith zephyr zest zigzag zigzags zinc zing zodiac
zombie zombies
