abandon absorb accelerate accept access accompany accomplish account accuse ache achieve acquire
act activate adapt add address adjust admire adopt adore advance advertise advise affect afford age
agree aid aim air alarm alert align allow alter amaze amble amend amount amuse analyze anchor anger
angle announce annoy answer anticipate apologize appeal appear applaud apply appoint appreciate
approach approve arch argue arm arrange arrest arrive ascend ask assemble assert assess assign
assist associate assume assure astonish attach attack attempt attend attest attract average avert
avoid await awaken award babble back baffle bag bait bake balance ban bang bank bar bargain bark
barter base bash bask baste bat bathe batter battle beam beckon beg behave believe bellow belong
benefit betray blame blast blaze bleach blend bless blink block bloom blossom blot bluff blur blush
board boast bob boil bomb boo book boom boost bore borrow bother bounce bow box brace brag braid
brake breathe brew bribe brighten browse bruise brush bubble buckle budge bulge bump burn burp
burrow bury bust butter buzz calculate call calm camp cap capture care caress carry carve cascade
cash cater cause cease celebrate chain challenge change chant charge charm chase chat chatter cheat
check cheer cherish chew chill chime chip chirp choke chomp chop chuckle churn circle cite claim
clamp clang clap clarify clash clasp classify clean clear click climb clip clog clone close cluck
clutch coach coast coat coax coil collapse collect collide color colour comb combine comfort
command comment communicate compare compete compile complain complete compose compute conceal
concentrate concern conclude conduct confess confirm conflict confront confuse connect conquer
consent consider consist construct consult consume contact contain continue contrast contribute
convert convey convince coo cook cool cope copy correct cough count cover crack crackle craft cram
crank crash crave crawl creak create credit criticize croak cross crouch crowd crown cruise crumble
crunch crush cry cuddle cure curl curse curve cycle dab dabble damage dance dangle dare darken dart
dash date daze dazzle debate decay deceive decide declare decline decorate decrease decree dedicate
deem deepen defeat defend define defy delay delete delight deliver delve demand demonstrate dent
deny depart depend depict deposit derive descend describe deserve design desire destroy detect
determine detest develop devote devour dial dictate die differ dim dine dip direct disagree
disappear disappoint discard discover discuss disguise dislike dismiss display dispute dissolve
distract distribute disturb dive divide dock dodge dominate donate doodle doom dot double doubt
download doze draft drag drain drape dread dream dredge drench dress dribble drift drill drip
drizzle drool droop drop drown drum dry duck dump dunk dust dye earn ease ebb edit educate elect
eliminate email embark embarrass embrace emerge employ empty enable enchant enclose encounter
encourage end endure enforce engage enhance enjoy enlarge ensure enter entertain envy equal erase
erode erupt escape establish estimate evade evaluate evolve examine exceed exchange excite exclaim
exclude excuse execute exercise exert exhale exhaust exhibit exist exit expand expect experience
expire explain explode explore export expose express extend extract face fade fail faint fake fan
fancy farm fascinate fasten fathom favor favour fear feast fetch fidget figure file fill film
filter finance finish fire fish fit fix fizz flag flail flap flare flash flatten flatter flex flick
flicker flinch flip flirt flit float flood flop flounder flourish flow flush flutter foam focus
foil fold follow fool forage force forge form found frame free fret frighten frown frustrate fry
fuel fulfill fumble function fund furnish fuse fuss gain gallop gamble gape gasp gather gauge gaze
generate giggle glance glare glaze gleam glide glimmer glimpse glint glisten glitter glow glue gnaw
gobble gossip govern grab grace grade graduate graft grant grasp grate graze grease greet grieve
grill grin grip groan groom growl grumble grunt guarantee guard guess guide gulp gurgle gush hack
hail halt hammer hand handle happen harden harm harvest hatch hate haul haunt head heal heap heat
heave heed help hesitate highlight hike hint hire hiss hitch hoard hoist hone honk honor honour
hook hoot hop hope host hover howl huddle huff hug hum hunt hurl hurry hush hustle ice identify
idle ignite ignore illuminate illustrate imagine imitate immerse implement imply import impose
impress improve improvise include increase indicate infect inflate influence inform inhabit inhale
inherit inject injure inquire insert insist inspect inspire install instruct insult intend interact
interest interfere interpret interrupt introduce invade invent invest investigate invite involve
iron irritate isolate issue itch jab jam jerk jest jiggle jingle jog join joke jolt jot judge
juggle jumble jump justify kick kill kindle kiss knead knit knock knot label labor lack lag land
lap last laugh launch leak lean leap learn lease lecture lick lie lift light lighten like limit
limp line linger link list listen live load loan locate lock log loll long look loom loop loosen
loot lop love lower lug lull lunge lurch lure lurk mail maintain manage manufacture map march mark
marry marvel mash mask master match matter mature meander measure meddle melt memorize mend mention
meow merge mess migrate milk mind mine mingle miss mix moan mock modify mold monitor moo mop
motivate mount mourn move mow muddle mull multiply mumble munch murmur muse mute mutter nab nag
nail name nap narrow navigate near need neglect negotiate nest nestle nibble nod note notice notify
nourish nudge number nuzzle obey object oblige observe obtain occupy offend offer ooze open operate
oppose opt orbit order organize overflow overlook overwhelm owe own pace pack pad paddle paint pant
pardon park part participate pass paste pat patch pause pave peck peek peel peep peer perceive
perch perfect perform perish persist persuade pester pet phone pick pierce pile pilot pin pinch
ping pitch pity pivot place plan plant play plead please pledge plod plot plow pluck plug plummet
plunge ply poach point poke polish pollute ponder pop pose possess post postpone pounce pound pour
pout practice practise praise prance pray preach precede predict prepare present preserve press
presume pretend prevail prevent preview prey print probe proceed process prod produce progress
project promise promote prompt pronounce prop propose prosper protect protest prove provide provoke
prowl prune pry publish puff pull pulse pump punch punish purchase purr pursue push puzzle quack
quake qualify quench question quicken quiver quote race radiate rage raid rain raise rake rally ram
ramble rank rant rate rattle rave reach react realise realize reap rear reason recall recede
receive recite reckon recognize recommend record recover recruit recycle reduce reel refine reflect
reform refresh refund refuse regain regard register reign reject rejoice relate relax relay release
relieve relish rely remain remark remember remind remove render renew rent repair repeat replace
replay reply report represent request require rescue research resemble reserve reside resign resist
resolve respect respond rest restart restore restrict result resume retain retire retreat retrieve
return reuse reveal revere reverse revert review revise revive revolve reward rhyme rig rinse rip
ripen ripple risk roam roar roast rob rock roll romp rot rotate round rouse rove row rub ruin rule
rumble rush rust rustle sacrifice sag sail salute sample satisfy save savor scale scamper scan scar
scare scatter schedule scold scoop scoot scorch score scour scout scowl scramble scrap scrape
scratch scream screech screw scribble scroll scrub sculpt scurry scuttle seal sear search seat
secure seem seep seize select sense separate serve settle sever sew shade shape share sharpen
shatter shave shelter shield shift shimmer shine ship shiver shock shop shorten shout shove show
shower shred shriek shrug shudder shuffle shun sift sigh sign simmer simplify sin sip sizzle skate
sketch ski skid skim skip slam slant slap slash slice slip slither slosh slouch slow slumber slump
slurp smack smash smear smell smile smirk smoke smooth smudge smuggle snag snap snare snarl snatch
sneak sneer sneeze sniff snip snoop snooze snore snort snow snuggle soak soar sob soften solve
soothe sort sound sow span spare spark sparkle spawn specify spell spill splash spoil sponsor spot
sprawl spray sprinkle sprint sprout spur spy squash squat squawk squeak squeal squeeze squint
squirm squirt squish stab stack stagger stain stalk stall stamp star stare start startle starve
stash state stay steam steer step stir stitch stock stoop stop store stow straighten strain strap
stray streak stream strengthen stress stretch strip strive stroke stroll struggle strum strut study
stuff stumble stun submerge subscribe subtract succeed suck suffer suggest suit sulk sum summon
supply support suppose surf surface surge surprise surrender surround survey survive suspect
suspend sustain swallow swap swarm swat sway sweat sweeten swell swerve swipe swirl swish switch
swoop tack tackle tag talk tally tame tan tangle tap tape target taste tattoo tax tease teem teeter
tempt tend terrify test text thank thaw thicken thrash thread threaten thrill thrive throb thud
thump thunder tick tickle tidy tie tighten tilt time tingle tinker tint tip tire toast toil
tolerate toot top topple toss touch tour tow trace track trade trail train trample transform
translate transport trap travel trawl treat tremble trick trickle trigger trim trip triple trot
trouble trudge trust try tuck tug tumble tune turn tweak twinkle twirl twist twitch type uncover
unfold unhook unify unite unload unlock unpack unpin unplug unroll untie unveil update upgrade
upload urge use usher utter value vanish vary veer venture verify vex vibrate view visit volunteer
vote vow waddle wade waft wag wager wail wait walk wallow waltz wander wane want warm warn warp
wash waste watch water wave waver wax weaken weather weigh welcome weld whack whine whip whirl
whisk whisper whistle whoop whoosh widen wield wiggle wilt wince wink wipe wish wither witness
wobble wonder work worry worship wound wow wrap wreck wrestle wriggle wrinkle yank yap yawn yearn
yell yelp yield yodel zap zip zoom
