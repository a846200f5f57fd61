// The lines that are each customer's own. They have to agree with her facts in ../rules/customers.
import ../rules/customers { Customer }
import ../rules/strangers { Voice }

pub data Script {
  name: Text,
  kettle: Text,
  // Only the queue shows this, so a stranger has none.
  first_impression: Text = "",
  opening: Text,
  what_happened: Text,
  when_bought: Text,
  how_paid: Text,
  // What she keeps doing while nobody has asked about her hurry.
  tell: Text,
  hurry: Text,
  hurry_note: Text,
  // This one is the trainee's line, and `relief` is her reply to it.
  sympathy: Text,
  relief: Text,
  need: Text,
  // Only a stranger has one. She goes back on her request in it, if that wouldn't meet her need.
  voice: Voice? = none,
  // What she says on leaving if the conversation ends as it should, and she has confided her hurry.
  farewell: Text,
}

pub table script_of(customer: Customer) -> Script {
  :marion  => marion
  :priya   => priya
  :dot     => dot
  :ines    => ines
  :agnes   => agnes
  :tamsin  => tamsin
  :jo      => jo
  :wen     => wen
  :beatrix => beatrix
}

const marion = Script {
  name: "Marion",
  kettle: "Brewmaster",
  first_impression: "Car keys already in her hand.",
  opening: "This kettle is dead and I want a refund. And no, I haven't got the receipt.",
  what_happened: "Nothing happened to it. I switched it on this morning, it clicked, and it stayed stone cold.",
  when_bought: "On my birthday, so that's 47 days ago.",
  how_paid: "By card. This one, I think.",
  tell: "checks the clock above your head",
  hurry: "My dad comes out of hospital at two. Three weeks in there, and all he's talked about is a proper cup of tea at home.",
  hurry_note: "Dad leaves hospital at two",
  sympathy: "You'll want to be there for your dad. Let's get you on your way.",
  relief: "Thank you. It's been a long three weeks.",
  need: "Honestly? Anything that boils this afternoon. I don't care whose it is.",
  farewell: "He'll have his tea by three. Thank you, really.",
}

const priya = Script {
  name: "Priya",
  kettle: "Quickboil",
  first_impression: "Looks as if she hasn't slept.",
  opening: "I need a new one of these, please. This one's stopped, and the receipt is long gone.",
  what_happened: "The light flickers if I wiggle it on its stand, and then nothing. It's never had so much as a knock.",
  when_bought: "The day we moved in. That makes it 200 days.",
  how_paid: "Cash. They scanned my members' card, if that helps.",
  tell: "cranes to see the car park",
  hurry: "My baby's asleep in the car with my sister. His next bottle is at noon, and I can't make it without boiled water.",
  hurry_note: "Baby's bottle is due at noon",
  sympathy: "A hungry baby won't wait. Let's be done before he wakes.",
  relief: "You have no idea how nice it is to hear that.",
  need: "Boiling water by noon. New kettle, old kettle, I'm too tired to mind.",
  farewell: "And he's still asleep. You're a marvel.",
}

const dot = Script {
  name: "Dot",
  kettle: "Glassline",
  first_impression: "Keeps one side of it turned away.",
  opening: "Hiya. So, this is nearly new and it leaks. Can you swap it? I haven't got a receipt or anything.",
  what_happened: "It sort of… met the floor. I had wet hands. But it's only a little crack!",
  when_bought: "Only 12 days ago!",
  how_paid: "On my card. The others paid me back.",
  tell: "silences her buzzing phone",
  hurry: "The whole flat chipped in for it. They're back at six, and I haven't told them.",
  hurry_note: "Flatmates are home at six",
  sympathy: "That's a rotten thing to have to tell people. Let's see where you stand before they're home.",
  relief: "Thanks. I've been dreading it all day.",
  need: "A kettle on the counter by six, as if nothing had happened.",
  farewell: "Worth a try. I'll own up, then. Thanks for being nice about it.",
}

const ines = Script {
  name: "Inês",
  kettle: "Nordic",
  first_impression: "Has parcel tape stuck to her sleeve.",
  opening: "I'd like a refund for this, please. It doesn't work, and I never had a receipt.",
  what_happened: "It boiled perhaps ten times. Now it hums and does nothing. I've treated it like an egg.",
  when_bought: "It was bought on the day of my leaving party, 25 days ago.",
  how_paid: "I didn't. It was a gift from my office.",
  tell: "flinches at a horn outside",
  hurry: "That's my van on the yellow line. I'm moving four hundred miles today, to an island with one shop.",
  hurry_note: "Moving to an island today",
  sympathy: "On moving day, of all days. Let's get you back to that van.",
  relief: "Before the traffic warden does, yes. Thank you.",
  need: "To be finished with this today. I can't come back, and I'll never be near one of your shops again.",
  farewell: "One thing off the list. Goodbye, and thank you!",
}

const agnes = Script {
  name: "Agnes",
  kettle: "Heritage",
  first_impression: "Brought it wrapped in a tea towel.",
  opening: "My daughter says I'm to ask you for a new one. I'm afraid I couldn't find a receipt.",
  what_happened: "It simply stopped warming, dear. I've been ever so careful with it.",
  when_bought: "On our anniversary. It's 84 days now.",
  how_paid: "It was a gift. From my husband.",
  tell: "smooths out a bus timetable",
  hurry: "There's just the one bus to the cemetery. Arthur died last month. He made my tea with this, right to the end.",
  hurry_note: "The bus to her husband's grave",
  sympathy: "I'm so sorry about Arthur. We'll see that you catch your bus.",
  relief: "That's kind. People don't like to say his name.",
  need: "I don't want a new one at all. I want this one to work, however long it takes.",
  farewell: "You'll take good care of it, won't you? Bless you.",
}

const tamsin = Script {
  name: "Tamsin",
  kettle: "Barista Pro",
  first_impression: "Has clearly rehearsed this.",
  opening: "I want a refund. Not a swap and not a voucher. I don't have the receipt, but I know my rights.",
  what_happened: "It cuts out at lukewarm, all by itself. Look at it, there isn't a mark on it.",
  when_bought: "Exactly 30 days ago. I counted twice.",
  how_paid: "Debit card.",
  tell: "refreshes something on her phone",
  hurry: "They cut my shifts. The rent goes out at five and I'm eighty dollars short. There, now you know.",
  hurry_note: "Rent goes out at five",
  sympathy: "That's a horrible thing to have hanging over you. Thank you for telling me.",
  relief: "I came in ready for a fight. Sorry.",
  need: "The money, in my account. I can boil water in a pan.",
  farewell: "That's the rent covered. I could cry. Thank you.",
}

const jo = Script {
  name: "Jo",
  kettle: "Workhorse",
  first_impression: "Leaves plaster dust on the counter.",
  opening: "Kettle's packed in. No receipt. Give us some store credit and I'll grab another.",
  what_happened: "Went pop halfway through a boil. Nobody touched it.",
  when_bought: "Turned up new the day we started this job, 21 days back.",
  how_paid: "Gift from my brother-in-law. He said it came from here. Mind you, he says a lot of things.",
  tell: "drums her fingers on the counter",
  hurry: "I've a lorry of concrete due at eleven, and six builders who won't lift a shovel without tea.",
  hurry_note: "Concrete arrives at eleven",
  sympathy: "Concrete waits for nobody. I'll get you a straight answer.",
  relief: "That's all I ask.",
  need: "Something that boils, on site, this morning.",
  farewell: "Off the back of a van, I'll bet. Not your fault. Somebody will be hearing about this.",
}

const wen = Script {
  name: "Wen",
  kettle: "Minima",
  first_impression: "Holds it at arm's length.",
  opening: "Take this away from me and give me a refund. I don't have a receipt.",
  what_happened: "It threw a spark and tripped every fuse in the kitchen. It was just standing there.",
  when_bought: "Last week. No, 9 days ago.",
  how_paid: "Cash. I'm a member, so it should be on my account.",
  tell: "glances at a pager on her belt",
  hurry: "I'm due back on the burns ward in fifteen minutes. I see what faulty appliances do to people.",
  hurry_note: "Due back on the burns ward",
  sympathy: "With what you see at work, no wonder you brought it back. I won't hold you up.",
  relief: "Thank you. I don't like to keep a patient waiting.",
  need: "A different make. I won't have this model in the house, new or mended.",
  farewell: "I'll choose another after my shift. That was well handled.",
}

const beatrix = Script {
  name: "Beatrix",
  kettle: "Sovereign",
  first_impression: "Has already rung the bell twice.",
  opening: "Thirty years I have shopped here. You will replace this. One does not keep receipts.",
  what_happened: "It ceased to function. It has been descaled every month, I might add.",
  when_bought: "My diary says 380 days ago, which is a year to any reasonable person.",
  how_paid: "By card, naturally.",
  tell: "consults a long handwritten list",
  hurry: "I have twelve for bridge at three. It is the first time I've had anyone in since my fall.",
  hurry_note: "Twelve for bridge at three",
  sympathy: "Your first guests since a fall. Of course you want it all to go well.",
  relief: "Well. Yes. I do, rather.",
  need: "To pour tea for twelve this afternoon without resorting to a saucepan.",
  farewell: "I don't like it, but you have been perfectly civil. Which aisle are the kettles in?",
}
