ability capacity capability power skill talent aptitude competence
able capable
abandon desert leave quit forsake
abolish eliminate remove eradicate erase delete discard
absence lack shortage scarcity deficit deficiency
absorb soak assimilate
abundant plentiful ample copious
accelerate hasten quicken speed
accept acknowledge admit concede recognize
accident mishap crash collision
accomplish achieve attain reach fulfill realize
accumulate amass collect gather assemble compile
accurate correct exact precise right
acquire gain get obtain receive earn
act behave function operate serve work
action act deed step measure
activity task exercise assignment job
adapt adjust alter change modify shift transform vary convert reshape
adequate sufficient enough
adolescent teenager teen youth
adopt embrace implement
adult grown-up
advance progress improvement development breakthrough
advantage benefit gain merit strength asset
advice guidance recommendation counsel
advise recommend suggest urge propose
affect influence impact shape sway
affluent rich wealthy prosperous
afraid fearful scared frightened
aggressive hostile violent
agree concur consent
agreement treaty pact accord deal contract
agriculture farming cultivation
aid assist assistance help support facilitate
aim goal objective purpose target intention
allow enable let permit
alone isolated lonely solitary
alternative option choice
amazing astonishing remarkable extraordinary striking surprising
amount quantity number level volume degree extent
analyze analyse examine study investigate explore inspect research
ancient old aged elderly older senior
anger rage fury outrage
angry furious irate
animal creature beast organism
announce declare proclaim state
annual yearly
answer reply respond response react
anticipate expect predict forecast foresee project
anxiety worry concern fear stress unease
anxious worried nervous uneasy
apparent clear evident obvious plain
appear seem look
approach method technique strategy way procedure means manner
appropriate suitable proper fitting
approximately roughly nearly almost
area region zone district territory
argue claim contend maintain assert insist
argument debate dispute disagreement controversy
arise emerge appear originate stem
army military troops forces soldiers
arrange organize sort order structure
ask inquire question request
aspect element factor feature component part facet
assess evaluate judge measure gauge appraise estimate
associate connect link relate tie correlate
association connection link relationship relation tie bond correlation
assume presume suppose
atmosphere air
attack assault invade strike raid
attempt try effort endeavor strive seek
attention focus concentration
attitude opinion view belief perspective stance outlook viewpoint
attract draw lure entice
author writer
automobile car vehicle
average mean typical ordinary normal usual
avoid evade escape dodge
awake waking conscious
aware conscious mindful
baby infant newborn
bad poor negative adverse harmful detrimental damaging
balance equilibrium stability
ban forbid prohibit outlaw
barrier obstacle hurdle impediment
base basis foundation root
basic fundamental elementary core underlying
battle conflict fight struggle war combat clash
beautiful attractive lovely pretty
begin commence start initiate launch
behavior conduct
believe think consider feel regard
best optimal ideal finest
better superior
bias prejudice discrimination
big large huge enormous vast massive immense great substantial considerable
bigger larger greater higher
biggest largest greatest highest
block prevent stop hinder impede obstruct inhibit hamper
boost increase raise rise grow climb expand elevate heighten surge growth
border boundary edge frontier limit
brain mind
brave courageous bold
break fracture shatter crack
brief short quick fleeting concise
bright vivid brilliant colorful
broad wide extensive widespread sweeping
build construct create make produce form generate establish develop manufacture
burden load strain pressure
business company firm corporation enterprise
buy purchase
buyer consumer customer client shopper
calculate compute count
call name term label dub
calm peaceful quiet tranquil
careful cautious thorough meticulous
carry transport convey transfer move transmit send shift
category class kind sort type group variety
cause trigger produce induce provoke prompt spark drive lead
cease end finish halt stop conclude terminate
center centre middle core heart
central key main major primary principal chief leading dominant
certain sure confident definite
challenge difficulty problem issue trouble
chance likelihood probability possibility odds risk opportunity
characteristic trait quality attribute property feature
cheap inexpensive affordable
child kid youngster
choose pick select opt elect
citizen resident inhabitant
city town urban metropolitan
climate weather
close near nearby
clothes clothing garment
coast shore shoreline coastline
cold cool chilly
collaborate cooperate
collapse fall decline crumble fail
colleague coworker peer
combine merge blend mix integrate unite join
common frequent prevalent widespread usual
communicate convey express signal share
community society population public
compare contrast
compel force oblige require
complete entire whole total full
complex complicated intricate sophisticated elaborate
comprehend understand grasp
comprise contain include involve encompass incorporate
conceal hide mask disguise
concept idea notion theory thought
condition circumstance situation state
conduct perform execute undertake
confirm verify validate prove corroborate
consequence effect impact outcome result repercussion
conserve preserve protect safeguard defend save shield guard
consistent constant steady stable regular
consume eat ingest use
contaminate pollute
contemporary modern current present recent
continue persist remain stay last endure
contribute add
control regulate manage govern direct rule
convince persuade
cost expense price charge fee
country nation state
crime offense offence
crisis emergency disaster catastrophe
critical crucial essential vital important significant key necessary
criticize condemn denounce attack
crop harvest yield
custom tradition practice habit convention routine
cut decrease reduce lower lessen diminish decline drop fall shrink reduction
damage harm hurt injure impair undermine weaken
danger hazard risk threat peril
dangerous hazardous risky unsafe
data evidence information facts findings
deadly fatal lethal
death mortality fatality
decide determine resolve settle
decision choice judgment
deep profound intense
defeat beat conquer overcome
demand need require requirement necessitate
demonstrate show reveal indicate illustrate display exhibit suggest prove
deny reject refuse dismiss
depend rely hinge count
depict describe portray represent characterize
deprivation loss lack
design plan scheme blueprint
desire want wish
destroy ruin devastate demolish wreck
detect discover find identify notice observe spot uncover see
device tool instrument machine gadget equipment
die perish
difference distinction gap disparity contrast inequality
different distinct diverse various varied separate
difficult hard challenging tough demanding
disadvantage drawback downside weakness flaw limitation shortcoming
disappear vanish fade
disease illness sickness disorder ailment condition
disrupt disturb interrupt upset interfere
distant far remote
distribute spread disperse circulate scatter
divide split separate
doctor physician clinician
doubt uncertainty skepticism
dramatic drastic sharp steep marked radical
drug medicine medication
dry arid
durable lasting enduring permanent long-term stable
duty obligation responsibility
earlier previous prior former past
earnings income wage salary pay revenue
earth planet world globe
easy simple straightforward effortless
economic financial monetary fiscal
educate teach instruct train
education schooling instruction
educator teacher instructor tutor professor
effective efficient successful productive
emit release discharge expel eject
emotion feeling mood sentiment
emphasize stress highlight underline underscore
employ use utilize apply
employee worker staff laborer workforce
employment job work occupation career labor profession
encounter experience face meet confront undergo suffer
encourage promote foster stimulate motivate inspire spur
endanger threaten jeopardize
enemy opponent rival adversary foe
energy power fuel
enhance improve strengthen boost reinforce bolster
environment habitat surroundings setting ecosystem
equal equivalent identical same
era period age epoch time phase stage
error mistake fault
especially particularly notably
event incident occurrence episode experience
eventually finally ultimately
exam examination test quiz assessment
exceed surpass outstrip
expert specialist authority
experiment study trial investigation research
explain clarify account
extra additional further added
extreme severe serious grave acute intense harsh
fair just equitable
false untrue incorrect wrong inaccurate
famous renowned well-known celebrated prominent
fast quick rapid swift speedy
faster quicker
feed nourish sustain
field discipline domain sector
first initial original earliest
food nourishment nutrition diet nutrients
fraction portion proportion share percentage part segment section
fragile delicate weak frail vulnerable flimsy
freedom liberty independence autonomy
frequently often regularly commonly repeatedly
fresh new novel recent innovative
friend companion ally
fund finance money capital cash
generally usually typically normally mostly largely mainly primarily
give offer provide supply deliver grant
global worldwide international
good positive beneficial favorable helpful useful valuable
goods product commodity merchandise
government state administration authority regime
gradual slow steady progressive
happen occur
happiness joy well-being satisfaction contentment
happy glad pleased content cheerful
heal cure treat remedy
heat warmth temperature
hold keep retain store maintain preserve
home house dwelling residence shelter housing
hot warm
human person individual
ignore neglect overlook disregard
image picture photograph
imitate copy mimic replicate reproduce
immediate instant prompt
job role function task
knowledge understanding expertise insight
law legislation rule regulation statute policy
leader ruler chief head
learn acquire master absorb
learner student pupil undergraduate
limit restrict constrain curb confine
location place position site spot
lose shed forfeit
many numerous countless multiple several
material substance matter content
memory recollection
migrate move relocate travel
minor small little tiny slight modest minute
night evening overnight nighttime
ocean sea marine
oppose resist
outcome result finding conclusion
participant subject volunteer respondent
participate engage join
particular specific certain
pattern trend tendency sequence
percent percentage
poor impoverished needy deprived low-income
possible potential feasible
possibly perhaps maybe probably likely
powerful strong potent robust sturdy
prepare ready prime
protest demonstration rally
quick sudden abrupt
rare scarce uncommon unusual
rarely seldom
rate pace speed
real actual genuine true authentic
reason cause motive explanation
rebellion revolt uprising revolution
recall remember recollect retrieve
recover rebound heal
repair fix mend restore
repeat replay rehearse rerun
replace substitute swap exchange
report say state note write mention remark
researcher scientist scholar investigator academic
restore renew refresh replenish revive
sad unhappy depressed miserable
safe secure
score grade mark
similar alike comparable
skip miss forgo sacrifice
sleep slumber rest
solution remedy answer fix
solve resolve address tackle
story narrative tale account
subject topic theme issue
survive endure persist live
thrive flourish prosper
tired exhausted weary fatigued sleepy
trade commerce exchange
waste garbage rubbish trash
worsen aggravate exacerbate intensify
although though while whereas
because since as
but yet however nevertheless
also additionally furthermore moreover too
therefore thus hence consequently so
can could may might
must should
during while throughout
when whenever once
which that who
a an the
this that these those
is are was were
has have had
each every all
only merely simply just
very highly extremely
in within inside
on upon
to into toward towards
about around approximately roughly
among between amongst
below beneath under
above over
its their his her our your
