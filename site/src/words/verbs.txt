abandon abate abide abound absorb abuse accelerate accept access accompany accomplish account
accuse ache achieve acquire act activate adapt add address adjust admire adopt adore adorn advance
advertise advise affect affirm afford age agitate agree aid aim air alarm alert align allow alter
amass amaze amble amend amount amuse analyze anchor anger angle announce annoy answer anticipate
apologize appeal appear appease applaud apply appoint appreciate approach approve arch argue arm
arrange arrest arrive ascend ask assail assault assemble assert assess assign assist associate
assume assure astonish attach attack attain attempt attend attest attract audit average avert avoid
await awaken award babble back baffle bag bail bait bake balance ban bandage bang banish bank bar
bargain bark barter base bash bask baste bat bathe batter battle beam beckon befriend beg behave
believe bellow belong benefit betray bewilder bicker blame blare blast blaze bleach bleat blend
bless blink block bloom blossom blot blubber bluff blunder blur blurt blush board boast bob boil
bolt bomb bond boo book boom boost boot bore borrow bother bounce bow box brace brag braid brake
brand breathe brew bribe brighten brood browse bruise brush bubble buckle budge budget bulge bump
bundle burn burp burrow bury bust bustle butter buzz bypass cackle calculate call calm camp cancel
cap capture care caress carry carve cascade cash cater cause cease celebrate certify chain
challenge change chant charge charm chase chat chatter cheat check cheer cherish chew chill chime
chip chirp chirrup chisel choke chomp chop chuckle churn circle cite claim clamber clamp clang clap
clarify clash clasp classify clatter clean clear clench click climb clink clip clog clone close
cluck clutch clutter coach coast coat coax coil collapse collect collide color colour comb combine
comfort command commence comment communicate commute compare compensate compete compile complain
complete complicate comply compose comprehend compress compute conceal conceive concentrate concern
conclude condemn conduct confess confine confirm conflict confront confuse connect conquer consent
conserve consider consist console constitute construct consult consume contact contain contemplate
continue contrast contribute converge convert convey convince coo cook cool cooperate coordinate
cope copy correct corrupt cough counsel count cover covet cower crack crackle cradle craft cram
cramp crank crash crave crawl creak crease create credit crest cringe crinkle criticize croak crop
cross crouch crowd crown cruise crumble crumple crunch crush cry cuddle cultivate cure curl curse
curve cycle dab dabble damage dance dangle dare darken dart dash date dawdle daze dazzle debate
decay deceive decide decipher declare decline decode decorate decrease decree dedicate deem deepen
deface default defeat defect defend define deflate deflect defy delay delete delight deliver delve
demand demonstrate denote dent deny depart depend depict deposit deprive derive descend describe
desert deserve design designate desire destroy detach detect determine detest develop devise devote
devour dial dictate die differ digest dilute dim diminish dine dip direct disagree disappear
disappoint disarm discard discern disconnect discourage discover discuss disguise dislike dismantle
dismiss disperse display dispose dispute disrupt dissolve distract distribute disturb dive diverge
divert divide dock document dodge dominate donate doodle doom dot double doubt douse download doze
draft drag drain drape dread dream dredge drench dress dribble drift drill drip drizzle drool droop
drop drown drum dry duck dump dunk duplicate dust dwindle dye earn ease ebb edit educate eject
elect elevate eliminate elope elude email embark embarrass embrace emerge emphasize employ empower
empty enable enchant enclose encounter encourage end endure enforce engage engulf enhance enjoy
enlarge enlist enrich ensure enter entertain entice envelop envy equal erase erect erode erupt
escape establish estimate evade evaluate evaporate evoke evolve exaggerate examine exceed exchange
excite exclaim exclude excuse execute exercise exert exhale exhaust exhibit exist exit expand
expect experience experiment expire explain explode exploit explore export expose express extend
extract face fade fail faint fake falter fan fancy farm fascinate fasten fathom favor favour fear
feast feature ferment fertilize fetch fidget figure file fill film filter finance finish fire fish
fit fix fizz fizzle flag flail flap flare flash flatten flatter flaunt flex flick flicker flinch
flip flirt flit float flock flood flop flounder flourish flow flush flutter foam focus foil fold
follow fool forage force forfeit forge form found frame frazzle free fret frighten frisk frown
frustrate fry fuel fulfill fumble fume function fund furnish fuse fuss gag gain gallop gamble gape
garnish gasp gather gauge gaze generate giggle glance glare glaze gleam glide glimmer glimpse glint
glisten glitter glorify glow glue gnaw gobble gossip gouge govern grab grace grade graduate graft
grant graph grapple grasp grate gratify graze grease greet grieve grill grin grip groan groom growl
grumble grunt guarantee guard guess guide gulp gurgle gush guzzle hack haggle hail halt hammer hand
handle happen harden harm harness harvest hasten hatch hate haul haunt head heal heap heat heave
heed help hesitate highlight hijack hike hinder hint hire hiss hitch hoard hobble hoist holler hone
honk honor honour hook hoot hop hope host hover howl huddle huff hug hum hunch hunt hurl hurry hush
hustle hypnotize ice identify idle ignite ignore illuminate illustrate imagine imitate immerse
impact implement imply import impose impress improve improvise incline include increase indicate
induce indulge infect inflate inflict influence inform inhabit inhale inherit initiate inject
injure inquire insert insist inspect inspire install instruct insult intend interact intercept
interest interfere interpret interrupt intrigue introduce intrude invade invent invert invest
investigate invite invoke involve iron irritate isolate issue itch jab jam jeer jerk jest jiggle
jingle jog join joke jolt jostle jot judge juggle jumble jump justify kick kill kindle kiss knead
knit knock knot label labor lack lag lament land lap lash last latch laugh launch leak lean leap
learn lease lecture lessen liberate lick lie lift light lighten like limber limit limp line linger
link list listen live load loan loathe lob locate lock lodge log loiter loll long look loom loop
loosen loot lop lounge love lower lug lull lunge lurch lure lurk magnify mail maintain manage
maneuver manipulate manufacture map march mark marry marvel mash mask master match matter mature
maximize meander measure meddle meditate melt memorize mend mention meow merge mess migrate milk
mind mine mingle minimize mirror misplace miss mix moan mock model modify mold monitor moo mop mope
motion motivate mount mourn move mow muddle mull multiply mumble munch murmur muse mute mutter nab
nag nail name nap narrate narrow navigate near need neglect negotiate neigh nest nestle nibble nip
nod nominate note notice notify nourish nudge number nurse nurture nuzzle obey object oblige
observe obsess obtain occupy offend offer ooze open operate oppose opt orbit order organize orient
outline overflow overload overlook overturn overwhelm owe own pace pack pad paddle paint pamper
pant parade pardon park part participate pass paste pat patch pause pave peck peek peel peep peer
penetrate perceive perch perfect perform perish perplex persist persuade pester pet phone
photograph pick pickle picture pierce pile pilot pin pinch ping pitch pity pivot place plan plant
play plead please pledge plod plop plot plow pluck plug plummet plunder plunge ply poach point
poison poke polish pollute ponder pop pose possess post postpone pounce pound pour pout power
practice practise praise prance pray preach precede predict prepare present preserve press presume
pretend prevail prevent preview prey prick print prioritize probe proceed process prod produce
program progress prohibit project prolong promise promote prompt pronounce prop propagate propose
prosper protect protest prove provide provoke prowl prune pry publicize publish puff pull pulse
pump punch punish purchase purr pursue push puzzle quack quake qualify quarrel quench question
queue quicken quip quiver quote race radiate rage raid rain raise rake rally ram ramble range rank
rant rate rattle ravage rave reach react realise realize reap rear reason rebound recall recede
receive recharge recite reckon recognize recoil recommend record recover recruit recycle redeem
reduce reel refill refine reflect reform refresh refund refuse regain regard register regulate
rehearse reign reinforce reject rejoice relate relax relay release relieve relish reload rely
remain remark remember remind remove render renew rent repaint repair repeat repent replace replay
reply report represent request require rescue research resemble resent reserve reside resign resist
resolve respect respond rest restart restore restrict result resume retain retire retrace retreat
retrieve return reuse reveal revere reverse revert review revise revive revolve reward rhyme rig
rinse rip ripen ripple risk roam roar roast rob rock roll romp rope rot rotate round rouse rove row
rub ruin rule rumble rummage rush rust rustle sacrifice sag sail salute salvage sample satisfy
saunter save savor scale scamper scan scar scare scatter schedule scoff scold scoop scoot scorch
score scorn scour scout scowl scramble scrap scrape scratch scream screech screw scribble scroll
scrub sculpt scurry scuttle seal sear search season seat secrete secure sedate seem seep seize
select sense separate serve settle sever sew shackle shade shadow shape share sharpen shatter shave
shelter shield shift shimmer shimmy shine ship shiver shock shop shorten shout shove shovel show
shower shred shriek shrug shudder shuffle shun sift sigh sign signal signify simmer simplify
simulate sin sip situate sizzle skate sketch ski skid skim skip slam slant slap slash sled slice
slip slither slog slope slosh slouch slow slumber slump slurp smack smash smear smell smile smirk
smoke smooth smudge smuggle snag snap snare snarl snatch sneak sneer sneeze snicker sniff snip
snoop snooze snore snorkel snort snow snuggle soak soar sob soften solve soothe sort sound sow span
spare spark sparkle spawn specialize specify speculate spell spill spiral splash splatter splice
splutter spoil sponsor spot sprawl spray sprinkle sprint sprout spur sputter spy squabble squash
squat squawk squeak squeal squeeze squint squirm squirt squish stab stack stagger stain stalk stall
stammer stamp star stare start startle starve stash state stay steam steer step stifle stimulate
stir stitch stock stoop stop store stow straighten strain strap stray streak stream strengthen
stress stretch strip strive stroke stroll struggle strum strut study stuff stumble stun stutter
subdue submerge subscribe subside substitute subtract succeed suck suffer suffice suggest suit sulk
sum summarize summon supervise supply support suppose suppress surf surface surge surpass surprise
surrender surround survey survive suspect suspend sustain swagger swallow swap swarm swat sway
sweat sweeten swell swerve swipe swirl swish switch swivel swoon swoop synchronize tack tackle tag
talk tally tame tamper tan tangle tap tape target tarnish taste tattoo taunt tax tease teem teeter
tempt tend terminate terrify test tether text thank thaw thicken thrash thread threaten thrill
thrive throb throttle thud thump thunder tick tickle tidy tie tighten tilt time tingle tinker tint
tip tire toast toddle toggle toil tolerate toot top topple torment toss touch tour tow trace track
trade trail train trample transcend transform translate transport trap travel traverse trawl treat
tremble trespass trick trickle trigger trim trip triple trot trouble trudge trust try tuck tug
tumble tune turn tussle tweak tweet twinkle twirl twist twitch type uncover unfold unfurl unhook
unify unite unlatch unload unlock unpack unpin unplug unravel unroll untie unveil unwrap update
upgrade upload urge use usher utter validate value vanish vary veer vent venture verify vex vibrate
view visit volunteer vote vow waddle wade waft wag wager wail wait walk wallop wallow waltz wander
wane want warble warm warn warp wash waste watch water wave waver wax weaken weather wedge weigh
welcome weld whack wheeze whimper whine whip whirl whisk whisper whistle whittle whizz whoop whoosh
widen wield wiggle wilt wince wink wipe wish wither witness wobble wonder work worry worship wound
wow wrangle wrap wreck wrestle wriggle wrinkle yank yap yawn yearn yell yelp yield yodel zap zip
zoom
