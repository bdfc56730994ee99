// Draws the walruses, and what they have to say.
import ../bay
import ../play
import ../rules/haul_out { Kind }
import ../rules/walrus { Walrus }
import ../words
import ./svg

const body = "M-44,-3 C-42,-17 -30,-33 -10,-38 C0,-41 8,-43 13,-51 C18,-61 34,-62 40,-53 C44,-46 43,-38 42,-30 C45,-18 42,-3 32,1 H-36 C-41,1 -44,-1 -44,-3 Z"
const belly = "M-43,-6 C-20,-6 20,-3 42.5,-17 C42,-8 39,-2 32,1 H-36 C-41,1 -44,-1 -43,-6 Z"
const tail = "M-38,-10 C-45,-9 -51,-15 -56,-12 C-54,-9 -53,-7 -51,-5 C-54,-3 -56,-1 -55,1 H-36 Z"
const flipper = "M10,-18 C10,-9 5,-4 -1,1 Q10,4 19,1.5 C23,-3 23,-11 21,-18"
const folds = "M12,-43 Q13,-31 23,-26 M4,-37 Q4,-28 9,-23 M-22,-28 Q-25,-22 -24,-16"
const whiskers = "M30,-42 l-7,0 M30.5,-39.5 l-6,3 M46,-42 l6,0 M45.5,-39.5 l5.5,3"

table Coat | hide: Literal | shade: Literal | tusk: F64 {
  young    | "#a8866f"     | "#86654f"      | 6.0
  grown    | "#a56d4d"     | "#7f4e35"      | 17.0
  aged     | "#8c5640"     | "#673a29"      | 25.0
}

table coat_of(kind: Kind) -> Coat {
  :calf => :young
  :cow  => :grown
  :bull => :aged
}

pub view Animal(one: Walrus) {
  live size = one.length() / 100.0

  <g
    class="walrus"
    class.riding={one.doing is :riding(_)}
    class.swimming={one.doing is :swimming}
    transform="{svg.place(one.at, angle: one.angle)} scale({@size * one.facing} {@size})"
  >
    <Figure
      kind={one.kind}
      is_startled={one.doing is :falling | :held or bay.sea.is_pressing(one)}
    />
  </g>
}

// A walrus that's 100 long and faces right, with the middle of its belly at the origin. Push goes
// by the outline of this in rules/walrus.stet.
pub view Figure(kind: Kind, is_startled: Bool = false) {
  coat = coat_of(kind)

  <g stroke-linecap="round" stroke-linejoin="round">
    <path class="tail" d={tail} fill={coat.shade}/>
    <path d={body} fill={coat.hide}/>
    <path d={belly} fill={coat.shade} opacity="0.45"/>
    <path d={folds} fill="none" stroke={coat.shade} stroke-width="1.4"/>
    <path class="flipper" d={flipper} fill={coat.shade}/>
    for side, x in [33.0, 42.5] key side {
      <path
        d="M{x - 2.3},-39 q-0.5,{0.6 * coat.tusk} 1.5,{coat.tusk + 2.0} q3,{-0.5 * coat.tusk} 3.1,{-coat.tusk - 2.0} Z"
        fill="#fff8e6"
      />
      <ellipse cx={x} cy="-42" rx="6.6" ry="5.6" fill="#dfb794"/>
    }
    <path d={whiskers} stroke="#fff1dc" stroke-width="0.8"/>
    <ellipse cx="38" cy="-47" rx="2.8" ry="1.9" fill="#3a2119"/>
    for side, x in [27.0, 37.5] key side {
      if is_startled { <circle cx={x} cy="-52.5" r="3.6" fill="white"/> }
      <circle cx={x} cy="-52.5" r="1.7" fill="#22130e"/>
    }
  </g>
}

// These are drawn in pixels, so that they can be read at any size of window.
pub view Complaints() {
  for one in bay.sea.walruses key one.id {
    objection = one.complaint else continue
    <g class="complaint" transform={svg.place(play.camera.to_screen(one.at))}>
      <path d="M-34,14 H-6 L0,6 L6,14 H34 a12,12 0 0 1 0,24 H-34 a12,12 0 0 1 0,-24 Z"/>
      <text y="30.5">{words.complaint(objection)}</text>
    </g>
  }
}
