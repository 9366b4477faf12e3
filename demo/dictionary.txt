and AE N D
ask AE S K
back B AE K -
bad B AE D
bake B EY K -
band B AE N D
bed B EH D
bell B EH L -
best B EH S T
big B IH G
bike B AY K -
bit B IH T
book B UH - K
box B AA K+S
bright B R AY - - T
cake K EY K -
can K AE N
cat K AE T
cell S EH L -
cent S EH N T
chat CH - AE T
check CH - EH K -
chin CH - IH N
chip CH - IH P
chord K - AO R D
city S IH T IY
clap K L AE P
cook K UH - K
cot K AA T
cup K AH P
cut K AH T
deep D IY - P
desk D EH S K
dish D IH SH -
dot D AA T
drum D R AH M
face F EY S -
fan F AE N
feet F IY - T
fine F AY N -
fish F IH SH -
fix F IH K+S
flag F L AE G
food F UW - D
fun F AH N
game G EY M -
get G EH T
glad G L AE D
grab G R AE B
graph G R AE F -
hand HH AE N D
hat HH AE T
hill HH IH L -
home HH OW M -
hot HH AA T
jam JH AE M
jump JH AH M P
keep K IY - P
kid K IH D
king K IH NG -
knee - N IY -
knit - N IH T
knot - N AA T
lake L EY K -
lamp L AE M P
leg L EH G
light L AY - - T
line L AY N -
lock L AA K -
look L UH - K
man M AE N
men M EH N
milk M IH L K
moon M UW - N
name N EY M -
nest N EH S T
nice N AY S -
night N AY - - T
note N OW T -
pen P EH N
phone F - OW N -
pin P IH N
pot P AA T
quench K W EH N CH -
quick K W IH K -
quit K W IH T
quiz K W IH Z
read R IY - D
read R EH - D
red R EH D
rice R AY S -
ring R IH NG -
rock R AA K -
run R AH N
sand S AE N D
seat S IY - T
see S IY -
shall SH - AE L -
shape SH - EY P -
shed SH - EH D
ship SH - IH P
shop SH - AA P
sing S IH NG -
sit S IH T
soon S UW - N
step S T EH P
stone S T OW N -
stop S T AA P
sun S AH N
team T IY - M
ten T EH N
thank TH - AE NG K
thick TH - IH K -
thin TH - IH N
time T AY M -
top T AA P
trap T R AE P
van V AE N
vest V EH S T
web W EH B
week W IY - K
win W IH N
yes Y EH S
zip Z IH P
