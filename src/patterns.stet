// The sentences that letters and notes are composed from. An affair fills in each <blank>, and a
// writer's style then chooses the form of each habit. So use a habit's word only where its rival
// would do as well: "on the roof", but not "carry on". english.tests lists the settings that do.
//
// A case number has to keep its puzzle. So reword a pattern in place, with the same habits' words
// in the same order, and the same <man>, whose "Mr." is one of them.

pub const letter_openings: [Str] = [
  "Your parcel came today, although the string had given up on the way.",
  "I write this on my knee while the kettle makes up its mind.",
  "Forgive the grey ink; the <animal> has been through my desk again.",
  "I could not answer until today, because <man> had borrowed my pen.",
  "I found your letter among the bills, and was very glad of it!",
  "Perhaps you have heard our news, although I can't believe it travels.",
  "It is a wet, grey night, and my thoughts turn toward you.",
  "I am kept indoors until <day>; the doctor does not believe in fresh air.",
  "You ask how I am — very well, perhaps because nobody has called.",
  "I snatch a moment while <man> is out among his cabbages.",
  "What a week! I have not sat down until today.",
  "I owe you three letters; let this one go some way toward the debt.",
]

pub const letter_news: [Str] = [
  "<man> fell asleep on the <thing> while I was telling him my life story.",
  "The <animal> got in among the guests, although nobody was rude enough to show it out.",
  "We argued until midnight, because <lady> will not believe the earth is damp inside.",
  "Something grey was seen creeping toward the <place> last night!",
  "Perhaps I shall sell the <thing>; it has never liked me.",
  "<lady> sang today, and the <animal> hid in the <place> until it was over.",
  "I have put a shilling toward the <event>, although I expect very little for it.",
  "There is talk among the neighbours, because <man> has bought a second hat.",
  "The rain came through the roof of the <place> while we were admiring it today.",
  "I wore my grey coat on <day>; it does not show the soup.",
  "<man> is perhaps the dullest man among us — and he practises.",
  "Nobody may touch the <prize> until the <event>, because we all remember last year.",
  "<lady> has cooled toward me, perhaps over the business of the <thing>.",
  "Although it is only <day>, I have been through all the biscuits today!",
  "A grey stranger asked me to show him the <place> while I was counting stitches.",
  "I lay awake all night; the <animal> was pacing on the roof.",
  "I found a tooth among the spoons today — not, I believe, one of ours.",
  "<man> rowed toward the wrong bank until somebody shouted.",
  "We dined very late, because the cook was resigning while the fish boiled.",
  "Although the sky was grey, <lady> insisted on a picnic.",
  "Perhaps the <thing> will turn up among the laundry; most things do.",
  "I am learning the cornet, and <man> has moved away until I improve!",
  "The wall of the <place> leans further toward us today, although I believe it means well.",
  "I polished the <prize> while the others slept, because nobody else will.",
  "<lady> came to show me her grey parrot; it called me a scoundrel.",
  "The committee sat through the night, and will perhaps agree on a biscuit.",
  "I counted nine mice among the hymn books while the sermon lasted.",
  "<man> has turned quite grey, because his sister is coming to stay!",
  "The <animal> ran toward me today with my own glove — very proud of it, too.",
  "Although I oiled the <thing>, it shrieked all night until I gave in.",
  "Perhaps I was sharp with <lady>; she did sit on my hat.",
  "I shall not show my face at the <place> until the smell has gone from my grey boots.",
  "Feeling among the ladies runs high, because the tea was served through a sock.",
  "<man> proposed to <lady> today while she was looking for the <animal>.",
  "We are creeping toward the <event>, although nobody can find the bunting!",
  "The new curtains are grey — or perhaps they are very tired.",
  "I do not believe in ghosts; I merely sleep with the poker, because it keeps the bed cool.",
  "A goose stood on the step and would not let me through until noon.",
  "While I was out, somebody left a kipper among my papers!",
  "<man> means to show his marrow today, although it is mostly string.",
  "I feel kinder toward the <animal>, because it bit <lady> last night.",
  "Perhaps it will be fine on <day> — my knee says not, while my elbow is hopeful.",
  "The pudding came out grey; we buried it among the roses.",
  "I waited at the <place> until dusk, and would you believe <man> never came?",
  "Today I walked through the fog toward a friend, who proved to be the pump.",
  "Although I am very discreet, I may say that <lady> cheats while dealing.",
  "They will show the <prize> by night — perhaps because the dent looks better in the dark.",
  "I am not among the judges this year; their manner toward me is most odd!",
]

pub const letter_closings: [Str] = [
  "I must stop; the <animal> is edging toward the butter.",
  "No more today, because the candle will not last the night.",
  "Burn this, although perhaps you had better read it first!",
  "Keep warm until we meet, and do not show this to <man>.",
  "Believe me, I count you among my very few comforts while this weather lasts.",
  "The light is turning grey; I shall post this on <day>.",
  "Write soon — perhaps today, while you remember.",
  "I shall struggle through until the <event>, although I make no promises.",
  "Give my love to those among you who have earned it, and to <man>.",
  "I end here, because something grey is coming toward the window!",
  "Do come on <day>; I have a very small cake to show you.",
  "Good night — think of me while you are among nicer people.",
]

pub const note_openings: [Str] = [
  "I know who took the <prize>, because I was on the stairs that night.",
  "I saw you creep toward the <place> while the rest of us were at supper!",
  "The <prize> is safe until <day>, although it is getting very damp.",
  "Perhaps you believe that nobody saw you among the coats.",
  "<man> is not what he seems; ask him to show you his boots.",
  "A figure in grey went through the <place> today with a bulging sack.",
  "There is a thief among us — and I do not mean the <animal>.",
  "I have kept silent until today, because I was very frightened.",
  "Although I am no gossip, <lady> was on the roof last night!",
  "The police are looking toward the wrong door; do not believe a word they say.",
  "While <man> snored, somebody went through his pockets.",
  "Perhaps the court would like me to show it a certain grey glove.",
  "Call off the <event> today — or else!",
  "You dropped something among the nettles while you ran through the night.",
]

pub const note_details: [Str] = [
  "There is grey paint on the <thing>, and it is very fresh.",
  "The footprints lead toward the <place>; they do not come back!",
  "<man> was out until dawn, although he swears he slept all night.",
  "Look among the flour bags — perhaps you will sneeze at what you find.",
  "The <animal> made no sound, because it knew the thief very well.",
  "I heard it all through the wall while I was dusting today.",
  "<lady> has a second key, although she will never show it.",
  "I believe the money went toward a new hat for <man>.",
  "A lamp burned in the <place> until three; I watched it all night.",
  "Perhaps it was an accident, and perhaps the <thing> can walk!",
  "The grey thread on the latch did not get there by itself — oh no.",
  "Somebody laughed while the glass broke, because I heard them through the door.",
  "The receipt is among my papers; I may show it to the judge.",
  "Although the door was locked, the <thing> had moved again today!",
  "<man> turned grey when I glanced toward the <place>.",
  "Nobody will believe you, because I have been very careful.",
  "It lay on the shelf until the clock struck — then it did not.",
  "I stood among the reeds all night while you dug.",
  "Perhaps <lady> can explain why she burned her apron today.",
  "The ledger will show a gap; a page was cut out on <day>.",
  "Your conduct toward the <animal> has been noted, although not by the <animal>.",
  "I did not believe it until I saw the grey van go through the gate.",
  "The alibi is worthless, because <man> cannot swim!",
  "One among the jury knows more — I shall not say which while I live here.",
]

pub const note_demands: [Str] = [
  "Leave ten pounds on the <thing> today, and come alone.",
  "You have until <day> night; after that I go to the papers.",
  "Confess while you can, because I am very bad at secrets!",
  "Walk toward the <place> at dusk — wear the grey scarf.",
  "Perhaps a ham would help me forget, although I doubt it.",
  "Hide the money among the hymn books, and show this to nobody.",
  "Do not believe <man> until you have looked through his shed.",
  "Put it back today; I shall not ask so very nicely again!",
  "I stay nameless, because I must live among you — for now.",
  "Although I bear no malice toward you, I should not go out at night.",
  "Push your answer through the grey door while the bells are ringing.",
  "Perhaps you will show more sense on <day>.",
  "Believe me, I shall not rest until <man> is in the dock!",
  "Burn this today, while you still have a fireplace.",
]
