// The phrases that sketches are made from. None names a trade or a people, since the user chooses
// those. In each, [they], [them] and [their] stand for the person's own pronouns.
//
// A phrase is picked by its position, so adding one changes people whom users have already met.

fn phrases(text: Str) -> List<Text> { text.lines().map(line => "{line}") }

// These follow "has".
pub const looks = phrases("""
  a nose that has been broken twice
  one grey eye and one brown
  a laugh that carries across a market
  a coat made for someone much larger
  a burn on one wrist in the shape of a key
  eyebrows that never quite agree
  a voice like a door in winter
  hair cut at home, in the dark
  a gap in [their] teeth to whistle through
  the best boots in the street
  a limp that changes legs
  freckles to the fingertips
  a stare that makes dogs sit
  a ring on a string around [their] neck
  nine fingers
  a hat that nobody has seen [them] without
  very clean hands
  a stoop from low ceilings
  a smile that arrives late
  a white streak above one ear
  a tattoo with a spelling mistake
  shoulders like a ferry's ramp
  a smell of cloves about [them]
  a pair of cracked spectacles
  a tame jackdaw on one shoulder
  ears that blush before [they] does
  a braid long enough to sit on
  a silver tooth, on loan
  the walk of someone crossing a deck
  a scarf in every weather
  a dimple that gets [them] out of things
  pockets that clink
  a face that everyone thinks they know
  a sunburn shaped like a window
  one sleeve always rolled
  a sneeze that is famous locally
  a scar with three different stories
  a head of height on everyone else
  the eyes of a tired heron
  buttons that are all different
  a birthmark like a map of the province
  a way of appearing without footsteps
  a cough that [they] uses as an opinion
  straw in [their] hair, somehow
  a splendid singing voice and one song
  knuckles that crack like kindling
  mourning clothes, for nobody in particular
  a squint from years of doubting people
  """)

// These follow "and".
pub const manners = phrases("""
  counts things under [their] breath
  answers every question with another
  hums when [they] lies
  never sits with [their] back to a door
  feeds any animal that looks at [them]
  apologizes to furniture
  remembers every debt to the penny
  finishes other people's sentences, wrongly
  will bet on anything
  quotes proverbs of [their] own invention
  is always eating something
  whispers when [they] is angry
  calls everyone "captain"
  weeps at any music
  takes every joke as a plan
  knocks three times on each threshold
  haggles even over gifts
  asks after your mother by name
  falls asleep during speeches
  keeps a list of people who were rude
  gives directions to places that burned down
  cannot leave a knot untied
  is early for everything, and resents it
  trusts strangers more than friends
  names all of [their] tools
  reads omens in spilled things
  cannot pass a puddle without looking in
  corrects the town crier
  laughs only at [their] own misfortunes
  borrows things and returns them improved
  speaks to children as if to judges
  rehearses arguments on the way to them
  forgets every name but no face
  bows to magpies
  never says goodbye, just leaves
  keeps bringing the talk around to eels
  straightens other people's collars
  swears by gods that nobody else has heard of
  pays for everything in the smallest coins
  tells the truth at the worst moments
  has a cousin's remedy for everything
  walks guests all the way home
  whittles when [they] is worried
  agrees warmly, then does the opposite
  sniffs every cup before drinking
  collects keys without locks
  predicts rain daily
  leaves the last bite of every meal for luck
  """)

// These follow "wants".
pub const wishes = phrases("""
  to see the edge of the empire, just once
  an apology from the governor, in writing
  to buy the house across the street and pull it down
  someone to carry a sealed letter, and ask nothing
  to be struck off the census
  to find the stranger who once paid [their] fine
  a seat at the guild's high table
  to learn what is knocking under the floor
  to win back a horse that [they] lost at cards
  one whole night of sleep
  to be in a song
  an escort past the old toll bridge
  to prove that the town's well is getting deeper
  to return something before it is missed
  a rival worth having
  to know who leaves flowers on the step
  to hear [their] grandmother's lullaby again
  to get the moon's calendar corrected
  a witness for a duel that [they] hopes to avoid
  to open the chest that came with the house
  to be believed about the lights on the hill
  a second opinion on a prophecy
  to get a friend out of the debtors' prison
  to taste a lemon
  the name of whoever has been using [their] name
  to lose a follower in a green cloak
  to bury an old soldier in the right country
  a quiet word with the hangman
  to beat the priest at chess
  to have the river moved back where it was
  a buyer for forty identical left boots
  to find the door that [their] key fits
  to be asked for advice, by anyone
  one more look at a painting in the palace
  to break off a promise made at a fair
  a cure for a neighbor's ghost
  to send money to someone without their knowing
  passage on any ship at all
  to have a street named after a certain dog
  proof that the weights in the market are false
  to finish a wall that [their] grandfather began
  a translator for a letter [they] found in a fish
  to get through the next festival unnoticed
  revenge, of a small and fitting kind
  """)

// These follow "Secretly, [they]".
pub const secrets = phrases("""
  cannot read, and has bluffed for years
  reports to the governor's spies, and makes it all up
  writes the rude verses that the whole town sings
  knows a way under the town wall
  started the fire that everyone blames on lightning
  has a tax collector's seal in the flour bin
  leaves food out for something in the cellar
  is terrified of geese
  once saw the heir to the throne, working in a kitchen
  has been paying a neighbor's rent
  owes a great deal to a very patient smuggler
  dreams each night of the same unknown street
  moved a boundary stone, and moves it a little every year
  keeps a bag packed
  answers letters that are meant for a dead judge
  belongs to a forbidden choir
  has never believed a word of the temple's teaching
  holds half of a map
  sold the same relic to three pilgrims
  is the masked winner of last year's wrestling
  can hear the river talking, and finds it dull
  was swapped at birth, and has the receipt
  shelters a deserter in the loft
  has read everyone's letters
  is writing a history that could get [them] hanged
  lets the prisoners' dogs out at night
  found the lost pay chest, and dares not spend it
  is the ghost that haunts the granary
  has a pardon, signed and blank
  cheats at dice, in order to lose
  knows that the town's saint is buried somewhere else
  has been declared dead in another province
  breeds pigeons for both sides of a feud
  once let a wanted man go, and gets a gift each year
  walks in [their] sleep to the same locked gate
  hates the work, and is superb at it
  speaks a language that [they] never learned
  forged the town's charter, after spilling soup on it
  gave the wrong directions to an army
  is saving up to disappear
  grows a banned flower behind the privy
  has the only key to the old prison
  made up a festival that is now a tradition
  lied to the census taker about one thing
  """)

// What siblings have in common. Each of them tells it the same way.
pub const family_matters = phrases("""
  They are still arguing over their mother's clock.
  They write every month, in a cipher from childhood.
  They have not spoken since the funeral.
  They each hold a piece of one broken sword.
  They own an orchard that none of them can find.
  They swore never to say what happened at the mill.
  They take turns to house an immortal parrot.
  They meet each midsummer at a ruined inn.
  They are paying off their father's last wager.
  They all claim to have been the favorite.
  They were scattered by the great flood.
  They send one dreadful vase back and forth as a gift.
  They have a claim to a very small throne.
  They share a recipe that others would kill for.
  """)

// What partners have in common. These follow "Together they".
pub const ventures = phrases("""
  own a barge that is three weeks overdue
  hold a contract with an army that has been disbanded
  keep two sets of books, and have mixed them up
  supply a monastery that pays in prophecies
  are being sued by the guild
  rent a warehouse with one locked room
  have a method that will make them rich, once it works
  owe the crown for a shipment that wolves ate
  quietly fix prices along the post road
  have a customer whom none of them has ever seen
  bought a mule, and cannot agree whose it is
  are courting the custom of the palace
  move more in their crates than the labels say
  are doing well, and find it suspicious
  """)

// The same, for partners who are still apprentices.
pub const schemes = phrases("""
  are saving for a stall, and have eleven pennies
  trade their masters' secrets by post
  sell the sweepings of their workshops
  have designed a shop sign, and nothing else
  plan to run away to the capital and undercut everyone
  are hiding one very expensive mistake
  have entered the guild's contest under a false name
  own a set of tools that travels between them
  """)

// These follow "A land of".
pub const landscapes = phrases("""
  salt marshes and stilt roads
  terraced hills and slow rivers
  black pine and early snow
  chalk downs cut with giant figures
  red canyons and rope bridges
  drowned valleys and many ferries
  wheat to the horizon
  hot springs and sleeping volcanoes
  cliffs, gulls and wrecks
  orchards planted over old battlefields
  high moors and standing stones
  dunes that walk a mile a year
  a thousand small lakes
  cedar woods and broken aqueducts
  fog, mostly
  vineyards and watchtowers
  reed beds and herons
  limestone, hollow with caves
  """)

// These follow "Built".
pub const sites = phrases("""
  around a bridge with no river
  in the ribs of an older city
  on both sides of a waterfall
  under a tower that leans more each year
  where three roads disagree
  around a tree that may not be touched
  along a canal that was never finished
  on the spot where an emperor's horse stopped
  inside a quarry
  beside a lake that rings in winter
  around the feet of a fallen statue
  on seven hills, five of them artificial
  behind a wall that faces the wrong way
  above a mine that nobody will discuss
  around a shrine to a forgotten saint
  on stilts, just in case
  for a fair that never packed up
  downwind of its own good fortune
  at the last ford before the hills
  around a well with stairs in it
  """)

pub const street_scenes = phrases("""
  Washing hangs across it like flags.
  It is steeper on the way back.
  Every door is painted the same blue.
  It floods each spring, and nobody minds.
  A goat has the run of it.
  It smells of bread until noon.
  The upper floors almost touch.
  Its pump is said to cure hiccups.
  The lamplighter goes through it at a run.
  It is paved with old gravestones.
  Someone is always practising the horn.
  Its two ends are not on speaking terms.
  Cats sit on every sill.
  The shutters close as strangers pass.
  It was a grand address, once.
  One long vine roofs the whole of it.
  """)
