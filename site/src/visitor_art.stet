// Drawings of the visitors, from the waist up. Each stands on the origin, and is about 76 tall.
import ./crowd { Kind }

const skins: [Literal; 4] = ["#f8d3b0", "#dba273", "#a9703f", "#7a4b2c"]

// `look` is any number, which picks their coloring.
pub view VisitorArt(kind: Kind, look: Int = 0, is_smiling: Bool = true) {
  <g class="person {kind.name}">
    <path class="coat" d="M-18 6v-24a18 17 0 0 1 36 0V6Z"/>
    <circle cy="-46" r="15" fill={skins[look.floor_mod(skins.size)]}/>
    for side in [-1, 1] { <circle class="eye" cx={side * 6} cy="-46" r="1.8"/> }
    <path class="line" d={if is_smiling { "M-5-39q5 5 10 0" } else { "M-4-37.5h8" }}/>
    match kind {
      :reader => <Reader/>
      :chaser => <Chaser/>
      :follower => <Follower/>
    }
  </g>
}

// Spectacles and a notebook.
view Reader() {
  <path fill="#4a3a35" d="M-15-48a15 15 0 0 1 30 0q-4-6-9-8-8 5-21 8Z"/>
  for side in [-1, 1] { <circle class="line" cx={side * 6} cy="-46" r="5"/> }
  <rect fill="#fffbe8" x="-8" y="-25" width="16" height="19" rx="1.5"/>
  <path class="line" d="M-4-20h8m-8 4.5h8m-8 4.5h5"/>
}

// A hat with a bear's ears, and a heart.
view Chaser() {
  for side in [-1, 1] { <circle fill="#c9854a" cx={side * 12} cy="-62" r="6"/> }
  <path fill="#c9854a" d="M-16-51a16 14 0 0 1 32 0Z"/>
  <path fill="#fffbe8" d="M0-9l-7-8a4 4 0 0 1 7-4 4 4 0 0 1 7 4Z"/>
}

// A straw hat and a striped shirt.
view Follower() {
  <path fill="#f7dc8b" d="M-12-56v-11h24v11Z"/>
  <rect fill="#d8413a" x="-12" y="-60" width="24" height="4"/>
  <rect fill="#f7dc8b" x="-21" y="-57" width="42" height="4.5" rx="2"/>
  <path stroke="#fffbe8" stroke-width="3" d="M-15-21h30M-16-13h32M-16-5h32"/>
}
