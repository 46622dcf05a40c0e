able
ache
acid
acre
aged
ally
arch
area
arms
army
arts
atom
aunt
away
axes
axle
baby
back
bade
bags
bail
bait
bake
bald
bale
ball
balm
band
bane
bang
bank
bans
barb
bard
bare
bark
barn
bars
base
bash
bask
bass
bath
bats
bays
bead
beak
beam
bean
bear
beat
beds
beef
been
beep
beer
bees
beet
begs
bell
belt
bend
bent
best
bets
bias
bide
bids
bike
bile
bill
bind
bins
bird
bite
bits
blew
blip
blob
blot
blow
blue
blur
boar
boat
body
bogs
boil
bold
bolt
bomb
bond
bone
book
boom
boon
boot
bore
born
boss
both
bout
bowl
bows
boys
brag
bran
brat
bred
brew
brim
brow
buck
buds
bugs
bulb
bulk
bull
bump
bunk
buns
burn
burp
bury
bush
bust
busy
buys
cabs
cafe
cage
cake
calf
call
calm
came
camp
cane
cans
cape
caps
card
care
carp
cars
cart
case
cash
cask
cast
cats
cave
cell
cent
chap
chat
chef
chew
chin
chip
chop
cite
city
clad
clam
clan
clap
claw
clay
clip
clog
clot
club
clue
coal
coat
coax
code
cogs
coil
coin
cold
colt
comb
come
cone
cook
cool
coop
cope
copy
cord
core
cork
corn
cost
cots
cove
cows
crab
cram
crew
crib
crop
crow
cube
cubs
cuff
cult
cups
curb
curd
cure
curl
cute
cuts
dale
dame
damp
dams
dare
dark
darn
dart
dash
data
date
dawn
days
daze
dead
deaf
deal
dean
dear
debt
deck
deed
deem
deep
deer
dens
dent
deny
desk
dial
dice
died
dies
diet
digs
dill
dime
dine
dips
dire
dirt
disc
dish
disk
dive
dock
does
dogs
dole
doll
dome
done
doom
door
dose
dote
dots
dove
down
doze
drab
drag
draw
drew
drip
drop
drug
drum
dual
duck
duct
duel
dues
duet
duke
dull
dump
dune
dunk
dusk
dust
duty
dyed
dyes
each
earl
earn
ears
ease
east
easy
eats
edge
eels
else
ends
even
ever
eyes
face
fact
fade
fail
fair
fake
fall
fame
fang
fans
fare
farm
fast
fate
fawn
fear
feat
feed
feel
fees
feet
fell
felt
fend
fern
figs
file
fill
film
find
fine
fins
fire
firm
fish
fist
fits
five
flag
flap
flat
flaw
flax
flea
fled
flee
flew
flip
flit
flop
flow
foal
foam
foes
foil
fold
folk
fond
font
food
fool
foot
ford
fore
fork
form
fort
foul
four
fowl
fray
free
fret
frog
from
fuel
full
fume
fund
furs
fury
fuse
fuss
gain
gait
gale
game
gang
gape
gaps
gash
gasp
gate
gave
gaze
gear
gems
gets
gift
gill
gilt
girl
give
glad
glee
glow
glue
glum
goal
goat
goes
gold
golf
gone
gong
good
gown
grab
gram
gray
grew
grid
grim
grin
grip
grit
grow
grub
gulf
gull
gulp
gums
guns
gush
gust
guts
hack
hail
hair
hale
half
hall
halo
halt
hams
hand
hang
hard
hare
hark
harm
harp
hash
hate
hats
haul
have
hawk
haze
hazy
head
heal
heap
hear
heat
heed
heel
heir
held
helm
help
hems
hens
herb
herd
here
hero
hers
hide
high
hike
hill
hilt
hind
hint
hips
hire
hiss
hits
hive
hoax
hoes
hogs
hold
hole
holy
home
hone
honk
hood
hoof
hook
hoop
hoot
hope
hops
horn
hose
host
hour
howl
hubs
hues
huge
hugs
hulk
hull
hump
hums
hung
hunk
hunt
hurl
hurt
hush
husk
huts
inch
inks
inns
itch
jabs
jade
jail
jams
jars
jaws
jeep
jeer
jerk
jest
jets
jobs
jogs
join
joke
jolt
joys
jugs
jump
junk
jury
just
kale
keel
keen
keep
kelp
kept
keys
kick
kids
kill
kiln
kilt
kind
king
kiss
kite
kits
knee
knew
knit
knob
knot
know
labs
lace
lack
lacy
lads
lady
laid
lain
lair
lake
lamb
lame
lamp
land
lane
laps
lard
lark
lash
lass
last
late
lava
lawn
laws
lays
lazy
lead
leaf
leak
lean
leap
leek
left
legs
lend
lens
lent
less
lest
lets
liar
lice
lick
lids
lied
lies
life
lift
like
lily
limb
lime
limp
line
link
lint
lion
lips
lisp
list
live
load
loaf
loam
loan
lobe
lock
loft
logs
lone
long
look
loom
loop
loot
lord
lore
lose
loss
lost
lots
loud
love
luck
lull
lump
lung
lure
lurk
lush
lute
mace
made
maid
mail
main
make
male
mall
malt
mane
many
maps
mare
mark
mars
mash
mask
mass
mast
mate
mats
maze
mead
meal
mean
meat
meek
meet
melt
mend
menu
mere
mesh
mess
mice
mild
mile
milk
mill
mime
mind
mine
mink
mint
mire
miss
mist
mite
moan
moat
mobs
mock
mode
mold
mole
monk
mood
moon
moor
moot
mope
mops
more
moss
most
moth
move
mows
much
muck
mugs
mule
mull
muse
mush
musk
must
mute
nail
name
nape
naps
navy
near
neat
neck
need
nest
nets
news
newt
next
nice
nick
nine
node
nods
none
nook
noon
norm
nose
nosy
note
noun
null
numb
nuns
nuts
oaks
oars
oath
oats
odds
odes
oils
oily
once
ones
only
open
oral
ores
ours
oven
over
owed
owes
owls
owns
pace
pack
pact
pads
page
paid
pail
pain
pair
pale
palm
pals
pane
pang
pans
pant
park
part
pass
past
path
pats
pave
pawn
paws
pays
peak
peal
pear
peas
peat
peck
peek
peel
peep
peer
pegs
pelt
pens
perk
pest
pets
pick
pier
pies
pigs
pike
pile
pill
pine
pink
pins
pint
pipe
pits
pity
plan
play
plea
plod
plot
plow
ploy
plug
plum
plus
pods
poem
poet
poke
pole
poll
polo
pond
pony
pool
poor
pope
pops
pore
pork
port
pose
posh
post
pots
pour
pout
pray
prey
prim
prod
prop
prow
puck
puff
pull
pulp
pump
puns
punt
puny
pups
pure
purr
push
puts
quip
quit
quiz
race
rack
raft
rage
rags
raid
rail
rain
rake
ramp
rams
rang
rank
rant
rare
rash
rasp
rate
rats
rave
rays
read
real
ream
reap
rear
reed
reef
reek
reel
rein
rely
rent
rest
ribs
rice
rich
ride
rife
rift
rigs
rims
rind
ring
rink
riot
ripe
rips
rise
risk
rite
road
roam
roar
robe
robs
rock
rode
rods
role
roll
romp
roof
rook
room
root
rope
rose
rosy
rots
rout
rove
rows
rubs
ruby
rude
rugs
ruin
rule
rung
runs
runt
ruse
rush
rust
ruts
sack
safe
saga
sage
said
sail
sake
sale
salt
same
sand
sane
sang
sank
sash
save
saws
says
scan
scar
seal
seam
sear
seas
seat
sect
seed
seek
seem
seen
seep
seer
sees
self
sell
send
sent
sets
sewn
sews
shed
shin
ship
shoe
shop
shot
show
shun
shut
sick
side
sift
sigh
sign
silk
sill
silo
silt
sing
sink
sins
sips
sire
site
sits
size
skid
skim
skin
skip
skis
slab
slam
slap
slat
slaw
slay
sled
slid
slim
slip
slit
slot
slow
slug
slum
slur
smog
smug
snag
snap
snip
snob
snow
snub
snug
soak
soap
soar
sobs
sock
soda
sofa
soft
soil
sold
sole
solo
some
song
sons
soon
soot
sore
sort
soul
soup
sour
sown
sows
span
spar
spat
sped
spin
spit
spot
spun
spur
stab
stag
star
stay
stem
step
stew
stir
stop
stow
stub
stun
such
suit
sulk
sums
sung
sunk
suns
sure
surf
swam
swan
swap
swat
sway
swim
tabs
tack
tact
tags
tail
take
tale
talk
tall
tame
tang
tank
tape
taps
tart
task
teak
teal
team
tear
teas
teem
teen
tell
tend
tens
tent
term
tern
test
text
than
that
thaw
them
then
they
thin
this
thud
thus
tick
tide
tidy
tied
tier
ties
tile
till
tilt
time
tine
tins
tint
tiny
tips
tire
toad
toes
toil
told
toll
tomb
tome
tone
tons
took
tool
toot
tops
tore
torn
toss
tote
tour
tout
town
tows
toys
tram
trap
tray
tree
trek
trim
trio
trip
trod
trot
true
tuba
tube
tubs
tuck
tuft
tugs
tuna
tune
turf
turn
tusk
twig
twin
unit
upon
urge
urns
used
user
uses
vain
vale
vane
vans
vary
vase
vast
vats
veal
veer
veil
vein
vent
verb
very
vest
veto
vets
vial
vice
view
vile
vine
void
vole
volt
vote
vows
wade
wage
wags
waif
wail
wait
wake
walk
wall
wand
wane
want
ward
ware
warm
warn
warp
wars
wart
wary
wash
wasp
wave
wavy
waxy
ways
weak
wean
wear
webs
weds
weed
week
weep
weld
well
welt
went
wept
were
west
what
when
whim
whip
whom
wick
wide
wife
wigs
wild
will
wilt
wily
wind
wine
wing
wink
wins
wipe
wire
wiry
wise
wish
wisp
with
wits
woes
woke
wolf
womb
wood
woof
wool
word
wore
work
worm
worn
wove
wrap
wren
yaks
yams
yank
yard
yarn
yawn
year
yell
yelp
yoke
yolk
your
zeal
zero
zest
zinc
zing
zips
zone
zoom
zoos
