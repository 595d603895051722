// How a stake behaves in a picture, which is the same on the profile and the plot.
import ./book
import ./rules/survey { Stake }
import ./spotlight

// A shape that has its stake's color, lights with its lowering, and is touched for its water.
pub view StakeShape(stake: Stake, children: view(), ...g) {
  <g
    class="tint-{stake.tint()}"
    class.off={not stake.is_on}
    class.lit={spotlight.lit.has(:lowering(stake.id))}
    on.pointerenter={spotlight.touch(:water(stake.id))}
    on.pointerleave={spotlight.leave(:water(stake.id))}
    ...
  >
    children()
  </g>
}

// The part of that shape which the keyboard and a screen reader take for the stake's switch.
pub view StakeSwitch(stake: Stake, picture: Str, children: view(), ...g) {
  <g
    role="switch"
    tabindex="0"
    aria-checked={stake.is_on}
    aria-label="{stake.name} on the {picture}"
    on.click={book.switch(stake)}
    on.keydown.enter={book.switch(stake)}
    on.keydown.space.prevent={book.switch(stake)}
    ...
  >
    children()
  </g>
}
