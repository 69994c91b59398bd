able airy angry bald bare big black bland bleak blue blunt blurry bold bossy bouncy brave breezy
brief bright briny brisk broad brown bubbly bulky bumpy busy calm cheap cheeky cheery chewy chilly
choppy chubby clean clear close cloudy clumsy coarse cold cool corny cosy cozy crafty cranky crazy
creamy creepy crisp crispy crude crunchy curly cute daft dainty damp dark deadly deaf dear deep
deft dense dim dirty dizzy drab dreamy dreary drowsy dry dull dusty early easy eerie empty faint
fair fancy fast fat few fierce filthy fine firm fishy fit fizzy flat floppy fluffy foamy foggy fond
frail free fresh friendly frosty full funky funny furry fussy fuzzy gentle giddy glad glassy gloomy
glossy glum goofy grand grassy gray greasy great greedy green grey grim gross grumpy guilty hairy
handy happy hard hardy harsh hasty hazy healthy hearty heavy high hilly holy hot huge humble hungry
icy inky itchy jolly juicy jumpy keen kind large late lazy leafy lean light likely lively lofty
lonely long loose loud lovely low lucky lumpy lush mad mean meek mellow merry messy mighty mild
milky misty moist moody mossy muddy murky narrow nasty naughty near neat new nice nifty nimble
noble noisy nosy nutty odd oily old pale pink plain plucky plump polite poor pretty proud puffy
pure quaint quick quiet quirky rainy rare raw ready red rich ripe risky rocky roomy rosy rough
round rowdy rude rusty sad safe salty sandy sane scarce scary shabby shady shaggy shaky shallow
sharp shiny short shrewd sick silky silly simple skinny sleek sleepy slick slight slim slimy sloppy
slow small smart smelly smoky smooth smug sneaky snowy snug soapy soft soggy soon sore sorry sour
sparse speedy spicy spiky spooky squishy stale stark steady steep stern sticky stiff still stony
stormy stout strange strict strong sturdy subtle sunny sure sweet swift tall tame tasty tense thick
thin thirsty tidy tight tiny tough tricky true ugly vague vast warm wary wavy weak wealthy weary
weird wet white wide wild windy wise witty wobbly woolly worthy young yummy zany
