// Draws a customer at the counter with her kettle. Her face follows her mood.
import ../rules/customers { Customer }
import ../rules/strangers { Face }
import ../words/replies { Mood }

pub table Hair | back: Literal                                         | front: Literal {
  curls        | "M78 98a17 17 0 0 1-5-30a20 20 0 0 1 17-30a22 22 0 0 1 30-9a22 22 0 0 1 30 9a20 20 0 0 1 17 30a17 17 0 0 1-5 30z" | "M86 74q0-34 34-34t34 34q-10-17-34-17t-34 17z"
  long         | "M81 80q0-44 39-44t39 44l6 66h-90z"                   | "M85 82q-2-42 35-42t35 42q-8-21-35-31q-27 10-35 31z"
  bob          | "M80 80q0-44 40-44t40 44v36q-40 12-80 0z"             | "M85 70q2-30 35-30t35 30q-35-11-70 0z"
  bun          | "M102 34a18 16 0 1 1 36 0a18 16 0 1 1-36 0z"          | "M85 82q-4-43 35-43t35 43q-6-24-35-27q-29 3-35 27z"
  ponytail     | "M140 46q36-6 32 42q-2 26 6 40q-28-6-26-48z"          | "M85 82q-4-43 35-43t35 43q-4-16-16-26q-22 12-47 11z"
  swept        | "M82 98q-16-22-4-44q8-28 44-26q36 0 42 28q8 22-6 42z" | "M86 74q-2-34 34-34t34 34q-8-14-20-21q-24 12-40 8z"
}

pub type Accessory = scarf | earrings | glasses | hard_hat | lanyard | pearls

// `colors` is her class in portrait.css.
pub data Looks { colors: Literal, hair: Hair, accessory: Accessory }

pub table looks_of(customer: Customer) -> Looks {
  :marion  => Looks { colors: "marion", hair: :curls, accessory: :scarf }
  :priya   => Looks { colors: "priya", hair: :long, accessory: :earrings }
  :dot     => Looks { colors: "dot", hair: :bob, accessory: :earrings }
  :ines    => Looks { colors: "ines", hair: :ponytail, accessory: :scarf }
  :agnes   => Looks { colors: "agnes", hair: :bun, accessory: :glasses }
  :tamsin  => Looks { colors: "tamsin", hair: :long, accessory: :glasses }
  :jo      => Looks { colors: "jo", hair: :ponytail, accessory: :hard_hat }
  :wen     => Looks { colors: "wen", hair: :bob, accessory: :lanyard }
  :beatrix => Looks { colors: "beatrix", hair: :swept, accessory: :pearls }
}

pub table stranger_looks(face: Face) -> Looks {
  :moss  => Looks { colors: "moss", hair: :curls, accessory: :earrings }
  :plum  => Looks { colors: "plum", hair: :bun, accessory: :scarf }
  :rust  => Looks { colors: "rust", hair: :bob, accessory: :glasses }
  :navy  => Looks { colors: "navy", hair: :swept, accessory: :earrings }
  :teal  => Looks { colors: "teal", hair: :long, accessory: :scarf }
  :rose  => Looks { colors: "rose", hair: :ponytail, accessory: :glasses }
  :olive => Looks { colors: "olive", hair: :curls, accessory: :glasses }
  :slate => Looks { colors: "slate", hair: :bob, accessory: :pearls }
  :berry => Looks { colors: "berry", hair: :long, accessory: :pearls }
  :ochre => Looks { colors: "ochre", hair: :ponytail, accessory: :earrings }
  :sky   => Looks { colors: "sky", hair: :bun, accessory: :pearls }
  :pine  => Looks { colors: "pine", hair: :swept, accessory: :scarf }
}

table brows(mood: Mood) -> Literal {
  :warm      => "M100 73q6-5 13-2M127 71q7-3 13 2"
  :guarded   => "M100 74q6-1 13-3M127 71q7 2 13 3"
  :impatient => "M100 72q6 0 13 3M127 75q7-3 13-3"
  :fuming    => "M100 70q6 3 14 8M126 78q8-5 14-8"
}

table mouth(mood: Mood) -> Literal {
  :warm      => "M108 101q12 12 24 0"
  :guarded   => "M111 105q9-1 18 0"
  :impatient => "M110 107q10-6 20-1"
  :fuming    => "M108 109q12-13 24 0"
}

pub view Portrait(looks: Looks, mood: Mood) {
  <svg class="portrait {looks.colors} {mood.name}" viewBox="0 0 320 200" aria-hidden="true">
    <Backdrop/>
    <path class="hair" d={looks.hair.back}/>
    <path class="coat" d="M56 182q0-48 48-53h32q48 5 48 53z"/>
    <path class="neck" d="M108 110h24v20q-12 16-24 0z"/>
    <ellipse class="skin" cx="120" cy="82" rx="33" ry="39"/>
    <circle class="cheek" cx="99" cy="96" r="7"/>
    <circle class="cheek" cx="141" cy="96" r="7"/>
    <path class="hair" d={looks.hair.front}/>
    <g class="eyes"><circle cx="107" cy="84" r="3.2"/><circle cx="133" cy="84" r="3.2"/></g>
    <path class="nose" d="M121 86q4 8-3 9"/>
    <path class="feature" d={brows(mood)}/>
    <path class="feature" d={mouth(mood)}/>
    <Worn accessory={looks.accessory}/>
    <rect class="counter" y="176" width="320" height="24"/>
    <rect class="counter-top" y="172" width="320" height="9"/>
    <Kettle/>
  </svg>
}

view Backdrop() {
  <rect class="wall" width="320" height="200"/>
  <g class="shelves">
    <path d="M196 62h124v5h-124zM0 96h50v5h-50zM8 96v-22h14v22zM27 96v-14h16v14z"/>
    <path d="M206 62v-20h20v20zM234 46h34q-2 16-17 16t-17-16zM278 62v-22l5-6v-8h6v8l5 6v22zM302 62v-28h18v28z"/>
    <circle cx="34" cy="36" r="17"/>
  </g>
  <path class="clock-hands" d="M34 25v11l8 5"/>
}

view Worn(accessory: Accessory) {
  match accessory {
    :scarf => <path
      class="trim"
      d="M101 123q19 14 38 0l5 11q-6 7-13 9l5 30h-15l-1-28q-15 0-24-11z"
    />
    :earrings => <g class="hoops">
      <circle cx="87" cy="99" r="5"/><circle cx="153" cy="99" r="5"/>
    </g>
    :glasses => <path class="frames" d="M117 85a10 9 0 1 0 0 .1h6a10 9 0 1 0 0-.1"/>
    :hard_hat => <path class="trim" d="M83 58q2-29 29-31v-3h16v3q27 2 29 31h7v7h-88v-7z"/>
    :lanyard => <path class="trim" d="M103 130l17 22l17-22l3 2l-16 22h6v16h-20v-16h6l-16-22z"/>
    :pearls => <path class="pearls" d="M102 131q18 28 36 0"/>
  }
}

view Kettle() {
  <path class="handle" d="M264 118c30-4 30 38 6 40"/>
  <path class="kettle" d="M226 112h38l8 54h-54l4-32l-16-19h19z"/>
  <path class="shine" d="M233 120l-4 36"/>
  <path class="fitting" d="M227 112q18-11 36 0zM241 101h8v7h-8zM215 166h60v7h-60z"/>
  <path class="dead-face" d="M239 132l6 6m0-6l-6 6M253 132l6 6m0-6l-6 6M243 151q6-6 12 0"/>
}
