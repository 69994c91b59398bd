able airy angry baggy bald bare beefy big bitter black bland bleak bleary blue blunt blurry bold
bony bossy bouncy brainy brash brave breezy brief bright briny brisk broad brown bubbly bulky bumpy
bushy busy calm catchy chatty cheap cheeky cheery cheesy chewy chilly choppy chubby chunky clammy
classy clean clear clever close cloudy clumsy coarse cocky cold cool corny cosy cozy crabby crafty
craggy cranky crazy creamy creepy crisp crispy crude cruel crunchy cuddly curly curt curvy cute
daft dainty damp dandy dark deadly deaf dear deep deft dense dewy dim dingy dirty dizzy dorky
drab dreamy dreary droopy drowsy dry dull dusty early earthy easy edgy eerie empty faint fair fancy
fast fat feisty few fierce filthy fine firm fishy fit fizzy flaky flashy flat flimsy floppy fluffy
foamy foggy fond frail free fresh friendly frisky frosty frothy fruity full funky funny furry fussy
fuzzy gaudy geeky gentle giddy giggly glad glassy gloomy glossy glum goofy grand grassy gray greasy
great greedy green grey grim grimy gritty groggy groovy gross grouchy gruff grumpy guilty gummy
gusty hairy handy happy hard hardy harsh hasty hazy healthy hearty heavy hefty high hilly hoarse
holy homely hot huge humble hungry husky icy inky itchy jazzy jolly juicy jumpy keen kind lame
lanky large late lazy leafy leaky lean light likely lively lofty lonely long loose loud lousy
lovely low lowly lucky lumpy lush mad mean meaty meek mellow merry messy mighty mild milky minty
misty moist moldy moody mossy muddy murky mushy musty narrow nasty naughty near neat nerdy new nice
nifty nimble nippy noble noisy nosy nutty odd oily old pale peppy perky pesky petty picky pink
plain plucky plump pointy polite poor pretty prickly proud puffy pure pushy quaint queasy quick
quiet quirky rainy rare ratty raw ready red rich ripe risky rocky roomy rosy rough round rowdy
rubbery rude runny rusty sad safe salty sandy sane sassy saucy scaly scarce scary scruffy shabby
shady shaggy shaky shallow sharp shiny short shrewd sick silky silly simple sketchy skinny sleek
sleepy slick slight slim slimy sloppy slow slushy small smart smelly smoky smooth smug snappy
sneaky snowy snug soapy soft soggy soon sore sorry sour sparse speedy spicy spiky spongy spooky
sporty spotty squeaky squishy stale stark starry steady steamy steep stern sticky stiff still
stinky stony stormy stout strange strict strong stuffy sturdy subtle sulky sunny sure sweaty sweet
swift tacky tall tame tangy tart tasty teary tense terse thick thin thirsty thorny thrifty tidy
tight tiny tough trendy tricky true trusty ugly vague vast wacky warm wary wavy weak wealthy weary
weedy weird wet white wide wiggly wild windy wintry wiry wise wispy witty wobbly woody woolly wordy
worthy young yummy zany zesty zippy
