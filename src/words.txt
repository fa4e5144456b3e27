accordion airport alarm anchor angel apple astronaut avalanche bacon bakery balloon banana bandage
barber basket battery beach beard beaver bicycle birthday blanket bonfire boomerang bottle bridge
broom bubble bucket butter butterfly cactus/cacti calendar camel camera candle cannon canoe carpet carrot
castle cathedral cheese cherry chess chicken chimney chocolate church circus clock cloud clown
coconut coffee comet compass cowboy crayon crocodile crown curtain dentist desert diamond diary
dinosaur doctor dolphin donkey dragon dream eagle earthquake eclipse elbow elephant envelope farmer
feather firework flamingo flute football forest fossil fountain garden garlic ghost giraffe glacier
glove gorilla guitar hammer hammock harvest hedgehog helicopter helmet honey horse hospital iceberg
igloo island jellyfish judge jungle kangaroo kettle kitchen knight ladder lantern lemon leopard
library lighthouse lightning lobster lottery lullaby magnet marathon mermaid microscope mirror
monkey mosquito mountain mummy museum mushroom needle newspaper nightmare oasis/oases octopus/octopi onion
orange orchestra ostrich oyster pancake panda parachute parrot passport peacock pencil penguin
pepper piano picnic pillow pilot pineapple pirate pizza plumber pocket popcorn potato prison
pumpkin puppet puzzle pyramid queen rabbit radio rainbow river robot rocket saddle sandwich
satellite sausage scarecrow school shadow shark sheep skeleton snail snake snowman/snowmen spaghetti spider
sponge spoon squirrel stamp statue submarine suitcase sunflower swing sword teacher telescope
thunder tiger toaster tomato toothbrush tornado tractor train trampoline treasure trumpet tunnel
turtle umbrella unicorn vampire violin volcano wallet waterfall wedding whale whistle windmill
window winter witch wizard zebra zombie
