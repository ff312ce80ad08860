ABACK ABBEY ABBOT ABHOR ABIDE ABODE ABORT ABOUT ABOVE ABUSE ABYSS ACHED ACHES ACIDS ACORN ACRES
ACRID ACTED ACTOR ACUTE ADAGE ADAPT ADDED ADDER ADEPT ADMIT ADOBE ADOPT ADORE ADORN ADULT AFFIX
AFOOT AFTER AGAIN AGATE AGENT AGILE AGING AGLOW AGONY AGREE AHEAD AIDED AIDES AIMED AIRED AISLE
ALARM ALBUM ALDER ALERT ALGAE ALIAS ALIBI ALIEN ALIGN ALIKE ALIVE ALLAY ALLEY ALLOT ALLOW ALLOY
ALOFT ALONE ALONG ALOOF ALOUD ALPHA ALTAR ALTER AMASS AMAZE AMBER AMBLE AMEND AMISS AMONG AMPLE
AMPLY AMUSE ANGEL ANGER ANGLE ANGRY ANGST ANKLE ANNEX ANNOY ANNUL ANTIC ANVIL AORTA APART APHID
APPLE APPLY APRON APTLY ARBOR ARDOR AREAS ARENA ARGUE ARISE ARMED ARMOR AROMA AROSE ARRAY ARROW
ARSON ASHEN ASHES ASIDE ASKED ASKEW ASPEN ASSET ATLAS ATOLL ATOMS ATONE ATTIC AUDIO AUDIT AUNTS
AVAIL AVERT AVIAN AVOID AWAIT AWAKE AWARD AWARE AWASH AWFUL AWOKE AXIOM AXLES AZURE

BACKS BACON BADGE BADLY BAGEL BAGGY BAITS BAKED BAKER BAKES BALES BALLS BALMY BALSA BANAL BANDS
BANGS BANJO BANKS BARBS BARDS BARGE BARKS BARNS BARON BASED BASES BASIC BASIL BASIN BASIS BASTE
BATCH BATHE BATHS BATON BAYOU BEACH BEADS BEADY BEAKS BEAMS BEANS BEARD BEARS BEAST BEATS BEECH
BEEFY BEEPS BEERS BEETS BEFIT BEGAN BEGET BEGIN BEGUN BEIGE BEING BELCH BELIE BELLE BELLS BELLY
BELOW BELTS BENCH BENDS BERET BERRY BERTH BESET BEVEL BIBLE BIGOT BIKER BIKES BILGE BILLS BINDS
BINGE BINGO BIOME BIRCH BIRDS BIRTH BISON BITES BLACK BLADE BLAME BLAND BLANK BLARE BLAST BLAZE
BLEAK BLEAT BLEED BLEEP BLEND BLESS BLIMP BLIND BLINK BLISS BLITZ BLOAT BLOBS BLOCK BLOGS BLOKE
BLOND BLOOD BLOOM BLOTS BLOWN BLOWS BLUES BLUFF BLUNT BLURB BLURS BLURT BLUSH BOARD BOARS BOAST
BOATS BOGUS BOILS BOLTS BOMBS BONDS BONES BONGO BONUS BOOKS BOOMS BOOST BOOTH BOOTS BOOTY BOOZE
BORED BORES BORNE BOSOM BOSSY BOTCH BOUGH BOUND BOUTS BOWED BOWEL BOWLS BOXED BOXER BOXES BRACE
BRAID BRAIN BRAKE BRAND BRASH BRASS BRAVE BRAVO BRAWL BRAWN BREAD BREAK BREED BREWS BRIAR BRIBE
BRICK BRIDE BRIEF BRINE BRING BRINK BRINY BRISK BROAD BROIL BROKE BROOD BROOK BROOM BROTH BROWN
BROWS BRUNT BRUSH BRUTE BUCKS BUDDY BUDGE BUGGY BUGLE BUILD BUILT BULBS BULGE BULKY BULLS BULLY
BUMPS BUMPY BUNCH BUNKS BUNNY BUOYS BURLY BURNS BURNT BURST BUSES BUSHY BUTTE BUYER BYLAW BYTES

CABIN CABLE CACAO CACHE CACTI CADET CAFES CAGED CAGES CAGEY CAIRN CAKES CALLS CALMS CAMEL CAMEO
CAMPS CANAL CANDY CANES CANNY CANOE CANON CAPER CAPES CARAT CARDS CARED CARER CARES CARGO CAROL
CARRY CARTS CARVE CASES CASTE CASTS CATCH CATER CAUSE CAVES CEASE CEDAR CELLO CELLS CENTS CHAFE
CHAFF CHAIN CHAIR CHALK CHAMP CHANT CHAOS CHAPS CHARD CHARM CHART CHASE CHASM CHATS CHEAP CHEAT
CHECK CHEEK CHEER CHEFS CHESS CHEST CHEWS CHEWY CHICK CHIDE CHIEF CHILD CHILI CHILL CHIME CHIMP
CHINA CHINS CHIPS CHIRP CHIVE CHOIR CHOKE CHOMP CHOPS CHORD CHORE CHOSE CHUCK CHUMP CHUNK CHURN
CHUTE CIDER CIGAR CINCH CIRCA CITED CITES CIVIC CIVIL CLACK CLAIM CLAMP CLAMS CLANG CLANK CLANS
CLAPS CLASH CLASP CLASS CLAWS CLEAN CLEAR CLEAT CLEFT CLERK CLICK CLIFF CLIMB CLING CLINK CLIPS
CLOAK CLOCK CLOGS CLONE CLOSE CLOTH CLOUD CLOUT CLOVE CLOWN CLUBS CLUCK CLUES CLUMP CLUNG COACH
COALS COAST COATS COBRA COCOA CODED CODES COILS COINS COLDS COLON COLOR COLTS COMBO COMBS COMES
COMET COMFY COMIC COMMA CONCH CONDO CONES COOKS COOLS COPED COPES COPSE CORAL CORDS CORES CORKS
CORNY CORPS COSTS COUCH COUGH COULD COUNT COUPE COURT COVEN COVER COVES COVET COWER COYLY CRABS
CRACK CRAFT CRAMP CRANE CRANK CRASH CRASS CRATE CRAVE CRAWL CRAZE CRAZY CREAK CREAM CREDO CREED
CREEK CREEP CREPE CREPT CRESS CREST CREWS CRIBS CRIED CRIER CRIES CRIME CRIMP CRISP CROAK CROCK
CRONE CRONY CROOK CROON CROPS CROSS CROWD CROWN CROWS CRUDE CRUEL CRUMB CRUSH CRUST CRYPT CUBES
CUBIC CUFFS CUMIN CURBS CURDS CURED CURES CURIO CURLS CURLY CURRY CURSE CURVE CURVY CYCLE CYNIC

DADDY DAILY DAIRY DAISY DALLY DANCE DANDY DARED DARES DARNS DARTS DATED DATES DATUM DAUNT DAWNS
DAZED DEALS DEALT DEATH DEBIT DEBTS DEBUG DEBUT DECAL DECAY DECKS DECOR DECOY DECRY DEEDS DEFER
DEIGN DEITY DELAY DELTA DELVE DEMON DEMUR DENIM DENSE DENTS DEPOT DEPTH DERBY DESKS DETER DEUCE
DEVIL DIALS DIARY DICED DICEY DIETS DIGIT DIMES DIMLY DINED DINER DINES DINGO DINGY DIODE DIRGE
DIRTY DISCO DISCS DISKS DITCH DITTO DITTY DIVED DIVER DIVES DIZZY DOCKS DODGE DODGY DOGMA DOING
DOLLS DOLLY DOMES DONOR DONUT DOORS DOSES DOUBT DOUGH DOUSE DOVES DOWDY DOWEL DOWNY DOWRY DOZED
DOZEN DRAFT DRAGS DRAIN DRAKE DRAMA DRANK DRAPE DRAWL DRAWN DRAWS DREAD DREAM DREGS DRESS DRIED
DRIER DRIES DRIFT DRILL DRINK DRIPS DRIVE DROLL DRONE DROOL DROOP DROPS DROSS DROVE DROWN DRUGS
DRUID DRUMS DRUNK DRYER DRYLY DUCHY DUCKS DUCTS DUELS DUETS DUKES DULLY DUMMY DUMPS DUNCE DUNES
DUSKY DUSTY DUVET DWARF DWELL DWELT DYING

EAGER EAGLE EARLS EARLY EARNS EARTH EASED EASEL EASES EATEN EATER EAVES EBBED EBONY EDGED EDGES
EDICT EDIFY EDITS EERIE EGRET EIGHT EJECT ELATE ELBOW ELDER ELECT ELEGY ELFIN ELITE ELOPE ELUDE
ELVES EMAIL EMBED EMBER EMITS EMPTY ENACT ENDED ENDOW ENEMY ENJOY ENNUI ENSUE ENTER ENTRY ENVOY
EPICS EPOCH EPOXY EQUAL EQUIP ERASE ERECT ERODE ERRED ERROR ERUPT ESSAY ETHER ETHIC ETHOS EVADE
EVENT EVERY EVICT EVILS EVOKE EXACT EXALT EXAMS EXCEL EXERT EXILE EXIST EXITS EXPEL EXTOL EXTRA
EXUDE EXULT

FABLE FACED FACES FACET FACTS FADED FADES FAILS FAINT FAIRS FAIRY FAITH FAKED FAKES FALLS FALSE
FAMED FANCY FANGS FARCE FARES FARMS FATAL FATED FATES FATTY FAULT FAUNA FAVOR FAWNS FEARS FEAST
FEATS FEEDS FEELS FEIGN FEINT FELON FEMUR FENCE FERAL FERNS FERRY FETCH FETID FEUDS FEVER FEWER
FIBER FIBRE FIELD FIEND FIERY FIFTH FIFTY FIGHT FILCH FILED FILES FILLS FILLY FILMS FILMY FILTH
FINAL FINCH FINDS FINED FINER FINES FIRED FIRES FIRMS FIRST FISHY FISTS FIXED FIXER FIXES FIZZY
FJORD FLAGS FLAIL FLAIR FLAKE FLAKY FLAME FLANK FLAPS FLARE FLASH FLASK FLATS FLAWS FLEAS FLECK
FLEES FLEET FLESH FLICK FLIER FLIES FLING FLINT FLIPS FLIRT FLOAT FLOCK FLOOD FLOOR FLOPS FLORA
FLOSS FLOUR FLOUT FLOWN FLOWS FLUFF FLUID FLUKE FLUME FLUNG FLUNK FLUSH FLUTE FLYER FOALS FOAMS
FOAMY FOCAL FOCUS FOGGY FOILS FOIST FOLDS FOLIO FOLKS FOLLY FONTS FOODS FOOLS FORAY FORCE FORGE
FORGO FORKS FORMS FORTE FORTH FORTS FORTY FORUM FOULS FOUND FOUNT FOXES FOYER FRAIL FRAME FRANK
FRAUD FRAYS FREAK FREED FREER FREES FRESH FRIAR FRIED FRIES FRILL FRISK FROCK FROGS FROND FRONT
FROST FROTH FROWN FROZE FRUIT FUDGE FUELS FUGUE FULLY FUMES FUNDS FUNGI FUNKY FUNNY FURRY FUSED
FUSES FUSSY FUZZY

GABLE GAFFE GAILY GAINS GALES GAMER GAMES GAMMA GAMUT GANGS GASES GASPS GATES GAUDY GAUGE GAUNT
GAUZE GAVEL GAWKY GAZED GAZES GEARS GECKO GEESE GENES GENIE GENRE GERMS GHOST GHOUL GIANT GIDDY
GIFTS GILLS GIRLS GIRTH GIVEN GIVER GIVES GLADE GLAND GLARE GLASS GLAZE GLEAM GLEAN GLIDE GLINT
GLOAT GLOBE GLOOM GLORY GLOSS GLOVE GLOWS GLUED GLUES GLYPH GNASH GNATS GNAWS GNOME GOALS GOATS
GODLY GOING GOLLY GOODS GOOEY GOOFY GOOSE GORGE GORSE GOUGE GOURD GOWNS GRABS GRACE GRADE GRAFT
GRAIL GRAIN GRAMS GRAND GRANT GRAPE GRAPH GRASP GRASS GRATE GRAVE GRAVY GRAZE GREAT GREED GREEN
GREET GRIDS GRIEF GRILL GRIME GRIMY GRIND GRINS GRIPE GRIPS GROAN GROIN GROOM GROPE GROSS GROUP
GROUT GROVE GROWL GROWN GROWS GRUBS GRUEL GRUFF GRUNT GUARD GUAVA GUESS GUEST GUIDE GUILD GUILE
GUILT GUISE GULCH GULLS GULLY GULPS GUMBO GUMMY GUPPY GUSTO GUSTS GUSTY

HABIT HAIKU HAIRS HAIRY HALLS HALTS HALVE HANDS HANDY HANGS HAPPY HARDY HARES HARMS HARPS HARSH
HASTE HASTY HATCH HATED HATES HAULS HAUNT HAVEN HAVOC HAWKS HAZEL HEADS HEADY HEALS HEAPS HEARD
HEARS HEART HEATH HEATS HEAVE HEAVY HEDGE HEELS HEFTY HEIRS HEIST HELIX HELLO HELPS HENCE HENNA
HERBS HERDS HERON HIDES HIKED HIKER HIKES HILLS HILLY HINGE HINTS HIPPO HIRED HIRES HITCH HIVES
HOARD HOBBY HOIST HOLDS HOLES HOLLY HOMES HONED HONEY HONOR HOODS HOOKS HOOPS HOPED HOPES HORDE
HORNS HORSE HOSES HOSTS HOTEL HOTLY HOUND HOURS HOUSE HOVEL HOVER HOWDY HOWLS HULLS HUMAN HUMID
HUMOR HUMPS HUMUS HUNCH HUNTS HURLS HURRY HURTS HUSKS HUSKY HUTCH HYENA HYMNS

ICILY ICING ICONS IDEAL IDEAS IDIOM IDIOT IDLED IDLER IDOLS IDYLL IGLOO IMAGE IMBUE IMPEL IMPLY
INANE INBOX INCUR INDEX INEPT INERT INFER INGOT INKED INLAY INLET INNER INPUT INSET INTRO IRATE
IRONS IRONY ISLES ISLET ISSUE ITCHY ITEMS IVORY

JACKS JADED JAILS JAUNT JAZZY JEANS JEERS JELLY JERKS JERKY JESTS JETTY JEWEL JIFFY JOINS JOINT
JOIST JOKED JOKER JOKES JOLLY JOLTS JOUST JUDGE JUICE JUICY JUMBO JUMPS JUMPY JUNTA JUROR

KARMA KAYAK KEBAB KEELS KEEPS KHAKI KICKS KILLS KILNS KILTS KINDS KINGS KIOSK KITES KITTY KIWIS
KNACK KNAVE KNEAD KNEEL KNEES KNELL KNELT KNIFE KNITS KNOBS KNOCK KNOLL KNOTS KNOWN KNOWS KOALA
KRILL KUDOS

LABEL LABOR LACED LACES LACKS LADEN LADLE LAGER LAIRS LAKES LAMBS LAMPS LANCE LANDS LANES LANKY
LAPEL LAPSE LARCH LARGE LARKS LARVA LASER LASSO LASTS LATCH LATER LATEX LATHE LATTE LAUGH LAWNS
LAYER LEACH LEADS LEAFY LEAKS LEAKY LEANS LEANT LEAPS LEAPT LEARN LEASE LEASH LEAST LEAVE LEDGE
LEECH LEEKS LEERY LEFTY LEGAL LEMON LEMUR LENDS LEVEL LEVER LIARS LIBEL LICKS LIEGE LIFTS LIGHT
LIKED LIKEN LIKES LILAC LIMBO LIMBS LIMES LIMIT LIMPS LINED LINEN LINER LINES LINGO LINKS LIONS
LISTS LITER LITHE LITRE LIVED LIVEN LIVER LIVES LIVID LLAMA LOADS LOAMY LOANS LOATH LOBBY LOBES
LOCAL LOCKS LOCUS LODGE LOFTS LOFTY LOGIC LOGIN LOGOS LONER LONGS LOOKS LOOMS LOOPS LOOPY LOOSE
LORDS LORRY LOSER LOSES LOTUS LOUSE LOUSY LOVED LOVER LOVES LOWER LOWLY LOYAL LUCID LUCKY LUMPS
LUMPY LUNAR LUNCH LUNGE LUNGS LURCH LURED LURES LURID LURKS LUSTY LUTES LYING LYMPH LYRIC

MACAW MACHO MACRO MADAM MADLY MAFIA MAGIC MAGMA MAIDS MAILS MAINS MAIZE MAJOR MAKER MAKES MALES
MALLS MAMBO MANES MANGE MANGO MANGY MANIA MANIC MANLY MANOR MAPLE MARCH MARES MARKS MARRY MARSH
MASKS MASON MASTS MATCH MATES MATHS MATTE MAUVE MAXIM MAYBE MAYOR MAZES MEALS MEALY MEANS MEANT
MEATS MEATY MEDAL MEDIA MEDIC MEETS MELEE MELON MELTS MEMOS MENDS MENUS MERCY MERGE MERIT MERRY
MESSY METAL METER METRE METRO MICRO MIDGE MIDST MIGHT MILES MILKY MILLS MIMIC MINCE MINDS MINED
MINER MINES MINOR MINTS MINTY MINUS MIRTH MISER MISTS MISTY MITES MITTS MIXED MIXER MIXES MOANS
MOATS MOCHA MOCKS MODAL MODEL MODEM MODES MOGUL MOIST MOLAR MOLDS MOLDY MOLES MONEY MONKS MONTH
MOODS MOODY MOONS MOORS MOOSE MOPED MORAL MORPH MOSSY MOTEL MOTHS MOTIF MOTOR MOTTO MOULD MOULT
MOUND MOUNT MOURN MOUSE MOUSY MOUTH MOVED MOVER MOVES MOVIE MOWED MOWER MUCKY MUCUS MUDDY MUGGY
MULCH MULES MUMMY MUNCH MURAL MURKY MUSED MUSES MUSHY MUSIC MUSKY MUSTY MUTED MYRRH MYTHS

NACHO NADIR NAILS NAIVE NAKED NAMED NAMES NANNY NASAL NASTY NATAL NAVAL NAVEL NEARS NECKS NEEDS
NEEDY NEIGH NERDY NERVE NESTS NEVER NEWER NEWLY NEWTS NEXUS NICER NICHE NIECE NIFTY NIGHT NINJA
NINTH NIPPY NOBLE NOBLY NODES NOISE NOISY NOMAD NOOKS NOOSE NORMS NORTH NOSES NOTCH NOTED NOTES
NOUNS NOVEL NUDGE NURSE NUTTY NYLON NYMPH

OAKEN OASES OASIS OATHS OBESE OBEYS OBOES OCCUR OCEAN OCHRE OCTET ODDLY ODORS ODOUR OFFAL OFFER
OFTEN OGRES OILED OLDEN OLDER OLIVE OMEGA OMENS OMITS ONION ONSET OOZED OOZES OPALS OPENS OPERA
OPINE OPIUM OPTED OPTIC ORBIT ORDER ORGAN OTHER OTTER OUGHT OUNCE OUTDO OUTER OVALS OVARY OVENS
OVERT OWING OWLET OWNED OWNER OXIDE OZONE

PACED PACES PACKS PACTS PADDY PAGAN PAGER PAGES PAILS PAINS PAINT PAIRS PALER PALMS PANDA PANEL
PANES PANGS PANIC PANSY PANTS PAPAL PAPER PARCH PARKA PARKS PARRY PARSE PARTS PARTY PASTA PASTE
PASTY PATCH PATHS PATIO PATTY PAUSE PAVED PAWNS PAYEE PAYER PEACE PEACH PEAKS PEARL PEARS PECAN
PECKS PEDAL PEEKS PEELS PEEPS PEERS PENAL PENCE PENNY PEONY PERCH PERIL PERKS PERKY PESKY PESTO
PESTS PETAL PETTY PHASE PHONE PHONY PHOTO PIANO PICKS PICKY PIECE PIERS PIETY PIGGY PILED PILES
PILLS PILOT PINCH PINES PINKY PINTO PINTS PIOUS PIPED PIPER PIPES PIQUE PITCH PITHY PIVOT PIXEL
PIXIE PIZZA PLACE PLAID PLAIN PLAIT PLANE PLANK PLANS PLANT PLATE PLAYS PLAZA PLEAD PLEAS PLEAT
PLIED PLIES PLOTS PLOYS PLUCK PLUGS PLUMB PLUME PLUMP PLUMS PLUSH POACH POEMS POETS POINT POISE
POKED POKER POKES POLAR POLES POLKA POLLS PONDS POOCH POOLS POPPY PORCH PORES PORTS POSED POSER
POSES POSSE POSTS POUCH POUND POURS POWER PRANK PRAWN PRAYS PREEN PRESS PRICE PRICK PRIDE PRIED
PRIME PRINT PRIOR PRISM PRIVY PRIZE PROBE PROMO PRONE PRONG PROOF PROPS PROSE PROUD PROVE PROWL
PROXY PRUDE PRUNE PSALM PUFFS PUFFY PULLS PULPY PULSE PUMAS PUMPS PUNCH PUPIL PUPPY PUREE PURER
PURGE PURLS PURRS PURSE PUSHY PUTTY PYLON

QUACK QUAIL QUAKE QUALM QUARK QUART QUASH QUAYS QUEEN QUEER QUELL QUERY QUEST QUEUE QUICK QUIET
QUILL QUILT QUIPS QUIRK QUITE QUITS QUOTA QUOTE

RABBI RABID RACED RACER RACES RACKS RADAR RADII RADIO RAFTS RAGED RAGES RAIDS RAILS RAINS RAINY
RAISE RAKED RAKES RALLY RAMEN RAMPS RANCH RANGE RANKS RANTS RAPID RARER RASPY RATED RATES RATIO
RATTY RAVED RAVEL RAVEN RAYON RAZOR REACH REACT READS READY REALM REAMS REAPS REARS REBEL REBUS
REBUT RECAP RECUR REEDS REEDY REEFS REELS REFER REFIT REGAL REHAB REIGN REINS RELAX RELAY RELIC
REMIT REMIX RENAL RENEW RENTS REPAY REPEL REPLY RERUN RESET RESIN RESTS RETRO RETRY REUSE REVEL
REVUE RHINO RHYME RIDER RIDES RIDGE RIFLE RIFTS RIGHT RIGID RIGOR RINDS RINGS RINKS RINSE RIOTS
RIPEN RIPER RISEN RISER RISES RISKS RISKY RITES RIVAL RIVER RIVET ROACH ROADS ROAMS ROARS ROAST
ROBES ROBIN ROBOT ROCKS ROCKY RODEO ROGUE ROLES ROLLS ROOFS ROOKS ROOMS ROOMY ROOST ROOTS ROPED
ROPES ROSES ROTOR ROUGE ROUGH ROUND ROUSE ROUTE ROVER ROWAN ROWDY ROWED ROWER ROYAL RUDDY RUDER
RUGBY RUINS RULED RULER RULES RUMBA RUMMY RUMOR RUNES RUNGS RUNNY RUPEE RURAL RUSTS RUSTY

SABER SABLE SABRE SACKS SADLY SAFER SAFES SAGAS SAGES SAGGY SAILS SAINT SALAD SALES SALON SALSA
SALTS SALTY SALVE SALVO SAMBA SANDS SANDY SANER SAPPY SASSY SATIN SATYR SAUCE SAUCY SAUNA SAVED
SAVER SAVES SAVOR SAVVY SAWED SCALD SCALE SCALP SCALY SCAMP SCAMS SCANS SCANT SCARE SCARF SCARS
SCARY SCENE SCENT SCOFF SCOLD SCONE SCOOP SCOOT SCOPE SCORE SCORN SCOUR SCOUT SCOWL SCRAM SCRAP
SCREE SCREW SCRUB SCRUM SCUBA SCUFF SEALS SEAMS SEATS SEDAN SEDGE SEEDS SEEDY SEEKS SEEMS SEEPS
SEGUE SEIZE SELLS SENDS SENSE SEPIA SERIF SERUM SERVE SETUP SEVEN SEVER SEWED SEWER SHACK SHADE
SHADY SHAFT SHAKE SHAKY SHALE SHALL SHAME SHANK SHAPE SHARD SHARE SHARK SHARP SHAVE SHAWL SHEAF
SHEAR SHEDS SHEEN SHEEP SHEER SHEET SHELF SHELL SHIED SHIFT SHINE SHINS SHINY SHIPS SHIRE SHIRK
SHIRT SHOAL SHOCK SHOES SHONE SHOOK SHOOT SHOPS SHORE SHORN SHORT SHOTS SHOUT SHOVE SHOWN SHOWS
SHOWY SHRED SHREW SHRUB SHRUG SHUCK SHUNS SHUNT SHUSH SHUTS SHYLY SIDED SIDES SIDLE SIEGE SIEVE
SIFTS SIGHS SIGHT SIGMA SIGNS SILKS SILKY SILLS SILLY SINCE SINEW SINGE SINGS SINKS SINUS SIREN
SITAR SITES SIXES SIXTH SIXTY SIZED SIZES SKATE SKEIN SKIDS SKIED SKIER SKIES SKIFF SKILL SKIMP
SKIMS SKINS SKIPS SKIRT SKULK SKULL SKUNK SLABS SLACK SLAIN SLAMS SLANG SLANT SLAPS SLASH SLATE
SLATS SLAVE SLEDS SLEEK SLEEP SLEET SLEPT SLICE SLICK SLIDE SLIME SLIMY SLING SLINK SLIPS SLITS
SLOOP SLOPE SLOSH SLOTH SLOTS SLOWS SLUGS SLUMP SLUMS SLUNG SLUNK SLURP SLUSH SLYLY SMACK SMALL
SMART SMASH SMEAR SMELL SMELT SMILE SMIRK SMITE SMITH SMOCK SMOKE SMOKY SNACK SNAGS SNAIL SNAKE
SNAPS SNARE SNARL SNEAK SNEER SNIDE SNIFF SNIPE SNIPS SNOBS SNOOP SNORE SNORT SNOUT SNOWS SNOWY
SNUCK SNUFF SOAKS SOAPS SOAPY SOARS SOBER SOCKS SODAS SOFAS SOGGY SOILS SOLAR SOLES SOLID SOLOS
SOLVE SONAR SONGS SONIC SOOTY SOPPY SORES SORRY SORTS SOULS SOUND SOUPS SOUTH SOWED SPACE SPADE
SPANK SPANS SPARE SPARK SPASM SPATE SPAWN SPEAK SPEAR SPECK SPECS SPEED SPELL SPELT SPEND SPENT
SPICE SPICY SPIED SPIEL SPIES SPIKE SPIKY SPILL SPILT SPINE SPINS SPINY SPIRE SPITE SPITS SPLAT
SPLAY SPLIT SPOIL SPOKE SPOOF SPOOK SPOOL SPOON SPORE SPORT SPOTS SPOUT SPRAY SPREE SPRIG SPUDS
SPURN SPURS SPURT SQUAD SQUAT SQUID STABS STACK STAFF STAGE STAGS STAID STAIN STAIR STAKE STALE
STALK STALL STAMP STAND STANK STARE STARK STARS START STASH STATE STAVE STAYS STEAD STEAK STEAL
STEAM STEED STEEL STEEP STEER STEMS STEPS STERN STEWS STICK STIFF STILE STILL STILT STING STINK
STINT STIRS STOAT STOCK STOIC STOKE STOLE STOMP STONE STONY STOOD STOOL STOOP STOPS STORE STORK
STORM STORY STOUT STOVE STRAP STRAW STRAY STREW STRIP STRUM STRUT STUBS STUCK STUDS STUDY STUFF
STUMP STUNG STUNK STUNS STUNT STYLE SUAVE SUCKS SUEDE SUGAR SUING SUITE SUITS SULKS SULKY SULLY
SUNNY SUPER SURER SURGE SURLY SUSHI SWABS SWAMP SWANS SWAPS SWARM SWATH SWAYS SWEAR SWEAT SWEDE
SWEEP SWEET SWELL SWEPT SWIFT SWILL SWIMS SWINE SWING SWIPE SWIRL SWISH SWOON SWOOP SWORD SWORE
SWORN SWUNG SYRUP

TABBY TABLE TABOO TACIT TACKS TACKY TACOS TAFFY TAILS TAINT TAKEN TAKER TAKES TALES TALKS TALLY
TALON TAMED TAMER TAMES TANGO TANGY TANKS TAPED TAPER TAPES TAPIR TARDY TAROT TARRY TARTS TASKS
TASTE TASTY TATTY TAUNT TAUPE TAWNY TAXED TAXES TAXIS TEACH TEAMS TEARS TEARY TEASE TEDDY TEEMS
TEENS TEENY TEETH TELLS TEMPO TEMPT TENDS TENET TENOR TENSE TENTH TENTS TEPID TERMS TERNS TERSE
TESTS TESTY TEXTS THANK THAWS THEFT THEIR THEME THERE THESE THICK THIEF THIGH THING THINK THINS
THIRD THONG THORN THOSE THREE THREW THROB THROW THRUM THUDS THUGS THUMB THUMP THYME TIARA TIBIA
TICKS TIDAL TIDES TIERS TIGER TIGHT TILDE TILED TILES TILLS TILTS TIMED TIMER TIMES TIMID TINGE
TINNY TINTS TIPSY TIRED TIRES TITAN TITHE TITLE TOADS TOAST TODAY TOILS TOKEN TOLLS TOMBS TOMES
TONAL TONED TONER TONES TONGS TONIC TONNE TOOLS TOOTH TOPAZ TOPIC TORCH TORSO TOTAL TOTEM TOUCH
TOUGH TOURS TOWED TOWEL TOWER TOWNS TOXIC TOXIN TOYED TRACE TRACK TRACT TRADE TRAIL TRAIN TRAIT
TRAMP TRAMS TRAPS TRASH TRAWL TRAYS TREAD TREAT TREES TREKS TREND TRESS TRIAD TRIAL TRIBE TRICK
TRIED TRIES TRILL TRIMS TRIOS TRIPE TRIPS TRITE TROLL TROOP TROPE TROTS TROUT TROVE TRUCE TRUCK
TRUER TRULY TRUMP TRUNK TRUSS TRUST TRUTH TRYST TUBAS TUBBY TUBER TUBES TUCKS TUFTS TULIP TULLE
TUMMY TUMOR TUNED TUNER TUNES TUNIC TURBO TURNS TUSKS TUTOR TWANG TWEAK TWEED TWEET TWICE TWIGS
TWILL TWINE TWINS TWIRL TWIST TYING TYPED TYPES TYPOS TYRES

UDDER ULCER ULTRA UMBER UNCLE UNCUT UNDER UNDID UNDUE UNFED UNFIT UNIFY UNION UNITE UNITS UNITY
UNLIT UNMET UNTIE UNTIL UNWED UNZIP UPEND UPPER UPSET URBAN URGED URGES URINE USAGE USERS USHER
USING USUAL USURP UTTER

VAGUE VALES VALET VALID VALOR VALUE VALVE VANES VAPID VAPOR VASES VAULT VEERS VEGAN VEILS VEINS
VENOM VENTS VENUE VERBS VERGE VERSE VERVE VESTS VEXED VIALS VIBES VICAR VICES VIDEO VIEWS VIGIL
VIGOR VILLA VINES VINYL VIOLA VIPER VIRAL VIRUS VISAS VISIT VISOR VISTA VITAL VIVID VIXEN VOCAL
VODKA VOGUE VOICE VOIDS VOLES VOLTS VOMIT VOTED VOTER VOTES VOUCH VOWED VOWEL VYING

WACKY WADED WADER WADES WAFER WAFTS WAGED WAGER WAGES WAGON WAILS WAIST WAITS WAIVE WAKEN WAKES
WALKS WALLS WALTZ WANDS WANED WANES WANTS WARDS WARES WARMS WARNS WARPS WARTS WARTY WASPS WASTE
WATCH WATER WATTS WAVED WAVER WAVES WAXED WAXEN WAXES WEARS WEARY WEAVE WEDGE WEEDS WEEDY WEEKS
WEEPS WEEPY WEFTS WEIGH WEIRD WELDS WELLS WHACK WHALE WHARF WHEAT WHEEL WHELK WHELP WHERE WHICH
WHIFF WHILE WHIMS WHINE WHINY WHIPS WHIRL WHISK WHITE WHOLE WHOOP WHORL WHOSE WICKS WIDEN WIDER
WIDOW WIDTH WIELD WILDS WILLS WILTS WIMPY WINCE WINCH WINDS WINDY WINES WINGS WINKS WIPED WIPER
WIPES WIRED WIRES WISER WISPS WISPY WITCH WITTY WIVES WOKEN WOMAN WOMEN WONKY WOODS WOODY WOOED
WOOLS WOOLY WOOZY WORDS WORDY WORKS WORLD WORMS WORRY WORSE WORST WORTH WOULD WOUND WOVEN WRACK
WRAPS WRATH WREAK WRECK WRENS WREST WRING WRIST WRITE WRONG WROTE WRUNG WRYLY

XENON

YACHT YANKS YARDS YARNS YAWNS YEARN YEARS YEAST YELLS YELPS YIELD YODEL YOKEL YOKES YOLKS YOUNG
YOURS YOUTH YUCCA YUMMY

ZEBRA ZEROS ZESTY ZIPPY ZONAL ZONED ZONES ZOOMS
