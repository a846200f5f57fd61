// A stranger's reason for hurrying, and the lines that follow from it. Any of them may go with any
// kettle, so none says how it broke, how old it is, how it was paid for or what it cost.
import ../rules/strangers { Hurry }

pub data Predicament {
  hurry: Text,
  note: Text,
  sympathy: Text,
  relief: Text,
  need: Text,
  // This has to suit every remedy that would satisfy her.
  if_served: Text,
  // And this, every reason for refusing her.
  if_refused: Text,
}

pub table predicament(hurry: Hurry) -> Predicament {
  :in_laws       => Predicament {
    hurry: "My girlfriend's parents are coming at four. I've never met them, and I'm told her mother judges a house by its tea.",
    note: "Girlfriend's parents come at four",
    sympathy: "Meeting the parents is nerve-racking enough. Let's get you home before they arrive.",
    relief: "I've hoovered twice. Thank you.",
    need: "Anything that boils this afternoon. They won't be inspecting the label.",
    if_served: "Her mother shall have her tea. Wish me luck!",
    if_refused: "Well, you've been straight with me. Let's hope her mother likes lemonade.",
  }
  :guest_house   => Predicament {
    hurry: "I've just opened a guest house. My very first guests check in at three, and the listing promises tea in the room.",
    note: "First guests check in at three",
    sympathy: "Your first guests! No wonder you're watching the time. I'll keep this moving.",
    relief: "I keep imagining the review. Thank you.",
    need: "A kettle that boils today, up in that room. I don't mind whose it is.",
    if_served: "That's my first review rescued. Come and stay some time.",
    if_refused: "I understand. I'll carry a tray up to the guests myself, and call it service.",
  }
  :cold_house    => Predicament {
    hurry: "Our boiler's been off since Sunday, and my son's in bed with flu. The neighbour can only stay with him for an hour.",
    note: "Son has flu, and the boiler's off",
    sympathy: "A poorly boy and no boiler. Of course you want to get back to him.",
    relief: "I do. I hate leaving him.",
    need: "Something that boils today. His hot-water bottle is the only heating we've got.",
    if_served: "He'll be warm tonight. Thank you so much.",
    if_refused: "It can't be helped. I'll try next door, and get back to my son.",
  }
  :choir         => Predicament {
    hurry: "I run a choir for people who live alone, and we start in an hour. Half of them only come for the tea break.",
    note: "Her choir starts in an hour",
    sympathy: "That choir must be the best part of their week. We won't keep them waiting.",
    relief: "It's the best part of mine, to tell the truth.",
    need: "Anything at all that boils today. It only has to get through twenty cups.",
    if_served: "You've made twenty altos very happy. Thank you.",
    if_refused: "I see. We'll just have to sing through the break. Thank you for explaining.",
  }
  :survey_ship   => Predicament {
    hurry: "I'm the cook on a survey ship, and we sail on the evening tide. It's eight months before I see a pavement again.",
    note: "Her ship sails this evening",
    sympathy: "A ship won't wait, and nor will the tide. Let's get you aboard.",
    relief: "The captain has left people behind before. Thank you.",
    need: "To have it settled now. I can't come back, and there's nowhere to spend credit at sea.",
    if_served: "All squared away before we sail. Much obliged.",
    if_refused: "At least I know before we sail. Thanks for not wasting my time.",
  }
  :sitter        => Predicament {
    hurry: "My husband can't be left on his own any more. I've a sitter until one, and it took me five weeks to get her.",
    note: "Husband's sitter leaves at one",
    sympathy: "That's a lot to carry, and precious little time for yourself. I won't waste it.",
    relief: "Nobody usually asks. Thank you.",
    need: "To be done with it here at this desk. I can't come back, and I've no time to go round the shop with credit.",
    if_served: "And I'll be home before the sitter has her coat on. Thank you.",
    if_refused: "I'd hoped for better, but you've been kind. I'll get back before the sitter goes.",
  }
  :narrowboat    => Predicament {
    hurry: "I live on a narrowboat, and they're closing the lock at two for repairs. If I'm not through it, I'm stuck here till spring.",
    note: "The canal lock closes at two",
    sympathy: "Then we'd better have you through that lock. Let's get on.",
    relief: "Four miles an hour doesn't leave much slack. Thanks.",
    need: "No second trip. I'm not coming this way again, so credit would be wasted on me too.",
    if_served: "Lovely. I'll make that lock with time in hand.",
    if_refused: "So be it. No sense missing the lock over it. Thanks for being clear.",
  }
  :lambing       => Predicament {
    hurry: "I've two hundred ewes, and the first of them started lambing as I drove out of the yard. The farm's three hours away.",
    note: "Lambing has started on the farm",
    sympathy: "With lambing under way, you must be itching to get on the road. I'll see to it.",
    relief: "They never do wait for a good moment. Thank you.",
    need: "To have it over with today. I can't come back, and I'll not be in town to spend any credit.",
    if_served: "Grand. I'll name the first lamb after you.",
    if_refused: "That's how it goes. I've lambs to see to, and you've been fair.",
  }
  :painted_lid   => Predicament {
    hurry: "My daughter painted the flowers on this lid before she left for New Zealand. She rings at noon, and it's our only call of the week.",
    note: "Daughter rings from abroad at noon",
    sympathy: "She paints beautifully. You mustn't miss your daughter's call.",
    relief: "She does, doesn't she? I do miss her.",
    need: "I want this one to work, flowers and all. I don't mind waiting for it.",
    if_served: "I can tell my daughter her flowers are safe. Thank you.",
    if_refused: "Then I'll put a geranium in it. My daughter will laugh. Thank you anyway.",
  }
  :day_centre    => Predicament {
    hurry: "I collect my brother from his day centre at three. He put every one of those stickers on, and he frets if I'm late.",
    note: "Brother's day centre shuts at three",
    sympathy: "He's done a fine job with the stickers. Let's not have your brother fretting.",
    relief: "He'd be so pleased that you noticed.",
    need: "This very kettle, mended. He can wait for it, but he'd know another at a glance.",
    if_served: "My brother gets to keep his stickers. You've no idea what that means.",
    if_refused: "I understand. I'll find a gentle way to tell my brother.",
  }
  :signed_by_all => Predicament {
    hurry: "I retire today, and my last assembly is at two. My whole class signed this kettle, look. I can't be late for them.",
    note: "Her last assembly is at two",
    sympathy: "What a day to be stuck in a queue. We'll get you to that assembly.",
    relief: "Don't, you'll set me off. Thank you.",
    need: "For this one to work again, with all their names on it. There's no rush for that part.",
    if_served: "Top of the class. I'll tell them so at assembly.",
    if_refused: "Rules are rules, as I've told many a class. It can sit on the shelf.",
  }
  :thesis        => Predicament {
    hurry: "I'm seeing my supervisor at half past, about my thesis. The only good chapter was written next to this kettle.",
    note: "Thesis meeting at half past",
    sympathy: "A thesis is enough to worry about. Let's not keep your supervisor waiting.",
    relief: "Thank you for not laughing.",
    need: "This very kettle, however long it takes. I know it's superstition, but another wouldn't be lucky.",
    if_served: "You're going in the acknowledgements of my thesis.",
    if_refused: "That's a sound argument. I'll have to finish the thesis on talent alone.",
  }
  :sore_wrists   => Predicament {
    hurry: "I've physio for my wrists in twenty minutes, and I waited four months for it. I can barely lift this thing when it's full.",
    note: "Physio in twenty minutes",
    sympathy: "That sounds painful, and you can't miss your physio. Do put it down.",
    relief: "Oh, that's better. Thank you.",
    need: "A different make, a lighter one. New or mended, this model is too much for me.",
    if_served: "I'll pick out a light one after physio. Thank you.",
    if_refused: "Well, my wrists won't miss it. Thank you for being honest.",
  }
  :rescue_dog    => Predicament {
    hurry: "I've a rescue dog at home, and she's never been left this long. She used to hide under the bed whenever this thing beeped.",
    note: "Rescue dog is home alone",
    sympathy: "Poor thing. Let's get you home to your dog.",
    relief: "She'll be watching the door. Thank you.",
    need: "Any model but this one. I'm not bringing that beep back into the house.",
    if_served: "One quiet kitchen, and one happy dog. Thank you.",
    if_refused: "I see. The dog, at least, will be delighted.",
  }
  :divorce       => Predicament {
    hurry: "I sign my divorce papers at two. It turns out that he has this very model, and I'm tired of being reminded.",
    note: "Signs her divorce papers at two",
    sympathy: "That's a big day, and I'm sorry it has a kettle in it. You'll be there to sign.",
    relief: "That's the first time I've smiled today.",
    need: "A different make. I don't mind which, so long as it isn't the one in his kitchen.",
    if_served: "I might get a yellow one, once the papers are signed. He hated yellow.",
    if_refused: "Never mind. It's one more thing to leave behind with the papers.",
  }
  :night_shift   => Predicament {
    hurry: "I drive the night bus, and I should have been asleep an hour ago. Not that I ever slept through this thing's whistle.",
    note: "Must sleep before driving the night bus",
    sympathy: "You need your sleep, with a bus to drive. Let's get you to bed.",
    relief: "Those are the nicest words I know.",
    need: "Any model but this one. It's a bedsit, and my wife likes her tea while I'm sleeping.",
    if_served: "I'll find a quiet one when I've had some sleep. Good night, and thanks.",
    if_refused: "Fair enough. At least I'll get some sleep while it's broken.",
  }
  :towed_car     => Predicament {
    hurry: "They've towed my car. The pound shuts at five, the fee doubles tomorrow, and I can't get to work without it.",
    note: "The car pound shuts at five",
    sympathy: "What a miserable thing to happen. Let's get you to the pound before it shuts.",
    relief: "I was only parked there ten minutes. Thank you.",
    need: "The money. It's all that stands between me and my car.",
    if_served: "That gets my car out. You've saved my week.",
    if_refused: "Then I'll ring my sister about the car. It isn't your doing.",
  }
  :school_trip   => Predicament {
    hurry: "The school office shuts at three, and it's the last day to pay for the trip. My girl has already packed.",
    note: "School trip must be paid by three",
    sympathy: "Already packed, bless her. You'll want to reach that office in good time.",
    relief: "I couldn't face telling her. Thank you for listening.",
    need: "The money, for her trip. We can do without tea.",
    if_served: "She's going on her trip! Oh, thank you.",
    if_refused: "I understand. I'll ask the school if they can wait a week.",
  }
  :power_meter   => Predicament {
    hurry: "My electric meter's on its last few cents, and there's a freezer full of food. I don't like telling people that.",
    note: "The electric meter is running out",
    sympathy: "That can't have been easy to say. Let's be done before that meter is.",
    relief: "Thank you for keeping your voice down.",
    need: "The money itself. A kettle's no use to me with nothing to plug it into.",
    if_served: "That's going straight on the meter. Thank you, truly.",
    if_refused: "I had to ask. I'll ring them about the meter. You've been decent about it.",
  }
  :interview     => Predicament {
    hurry: "I've a job interview in the city at four, my first in a year. The train's in forty minutes, and I haven't got the fare.",
    note: "Train to an interview at four",
    sympathy: "After a year, that interview matters. I'll keep an eye on the clock for you.",
    relief: "Thanks. My stomach's in knots.",
    need: "The money. Nothing else will get me on that train.",
    if_served: "That's my fare. Next stop, the interview!",
    if_refused: "Right. I'll see if they'll do the interview by phone. Thanks for telling me straight.",
  }
}
