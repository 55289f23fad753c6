// The drawings of the cups. Each stands with the middle of its foot at the origin.
import ./cups { Cup }

pub view China(cup: Cup) {
  match cup {
    :mug => <Stoneware/>
    :willow => <Willow/>
    :celadon => <Celadon/>
    :rose => <Rose/>
    :gilt => <Gilt/>
  }
}

// A small picture of a cup, to go beside words.
pub view Portrait(cup: Cup) {
  <svg class="portrait" viewBox="-38 -62 82 66" aria-hidden="true"><China cup={cup}/></svg>
}

pub table trim(cup: Cup) -> Literal {
  :mug     => "#a8683a"
  :willow  => "#4472cc"
  :celadon => "#7fb59a"
  :rose    => "#e2849b"
  :gilt    => "#d9a938"
}

pub view Saucer(cup: Cup) {
  <path d="M-37 -3 H37 Q29 5 14 5 v2 h-28 v-2 Q-29 5 -37 -3Z" fill="#efe7d8"/>
  <path d="M-37 -3 H37" stroke={trim(cup)} stroke-width="2.5" stroke-linecap="round"/>
}

view Stoneware() {
  <path d="M22 -44 c24 -4 24 32 0 29" fill="none" stroke="#96592f" stroke-width="7"/>
  <path d="M-24 -56 h48 v47 q0 9 -9 9 h-30 q-9 0 -9 -9Z" fill="#b4713f"/>
  <path d="M-24 -56 h48 v17 q-4 8 -8 1 t-8 3 t-9 -1 t-8 -1 t-8 1 t-7 -3Z" fill="#f0dfbd"/>
  <path d="M-24 -19 h48 M-24 -14 h48" stroke="#7c4622" stroke-width="1.5"/>
  <path d="M15 -56 h9 v47 q0 9 -9 9Z" fill="#000" opacity="0.1"/>
  <ellipse cy="-56" rx="24" ry="3.5" fill="#6b4226" stroke="#f7ecd4" stroke-width="2"/>
}

view Willow() {
  <path d="M26 -36 c21 -7 19 21 -5 21" fill="none" stroke="#e6ebf3" stroke-width="4.5"/>
  <path d="M-30 -44 h60 q-1 33 -18 39 v5 h-24 v-5 q-17 -6 -18 -39Z" fill="#f6f8fb"/>
  <g fill="none" stroke="#2c56a8" stroke-linecap="round" stroke-width="1.4">
    <path d="M-28 -37 q28 4 56 0" stroke-width="3" stroke-dasharray="1 4.5"/>
    <path d="M-8 -11 q3 -9 0 -18 q-10 0 -11 10 M-8 -29 q-6 3 -6 13 M-8 -29 q10 -2 12 10 M-8 -29 q7 3 7 13"/>
    <path d="M-16 -10 h19 q6 -8 13 -1 M9 -28 l3 2 l3 -3 M15 -22 l3 2 l3 -3"/>
  </g>
  <ellipse cy="-44" rx="30" ry="3.5" fill="#cdd7e8" stroke="#2c56a8" stroke-width="1.5"/>
}

view Celadon() {
  <path d="M-33 -42 h66 q0 29 -20 36 h-26 q-20 -7 -20 -36Z" fill="#a9d4ba"/>
  <path d="M-13 -6 h26 v6 h-26Z" fill="#b98d62"/>
  <path
    d="M-10 -7 Q-27 -18 -23 -32 Q-12 -25 -7 -12 M10 -7 Q27 -18 23 -32 Q12 -25 7 -12 M-3 -7 Q-14 -21 0 -34 Q14 -21 3 -7"
    fill="none"
    stroke="#6aa588"
    stroke-width="1.4"
  />
  <ellipse cy="-42" rx="33" ry="3.5" fill="#7fb59a" stroke="#d6eede" stroke-width="1.5"/>
}

view Rose() {
  <path d="M23 -34 c17 -18 26 10 3 15 q5 6 -6 5" fill="none" stroke="#e9c46a" stroke-width="3"/>
  <path
    d="M-30 -46 h60 q-6 8 -6 19 q-1 16 -17 20 l6 7 h-26 l6 -7 q-16 -4 -17 -20 q0 -11 -6 -19Z"
    fill="#fbdfe3"
  />
  <path d="M-5 -22 q-9 -8 -14 0 q7 6 14 0 M5 -22 q9 -8 14 0 q-7 6 -14 0" fill="#6fa073"/>
  <circle cy="-25" r="8" fill="#d9577a"/>
  <path d="M0 -25 q3 -1 1 -3 q-6 -1 -5 4 q4 6 9 0" fill="none" stroke="#fbdfe3" stroke-width="1.2"/>
  <ellipse cy="-46" rx="30" ry="3.5" fill="#eab4bf" stroke="#e9c46a" stroke-width="1.5"/>
}

view Gilt() {
  <path d="M17 -29 h12 q1 15 -13 19" fill="none" stroke="#e9c46a" stroke-width="3"/>
  <path d="M-19 -36 h38 l-3 29 l-6 4 v3 h-20 v-3 l-6 -4Z" fill="#e9c46a"/>
  <path d="M-18.3 -29 h36.6 l-2 19 h-32.6Z" fill="#7d2140"/>
  <path
    d="M0 -26 l4 6.5 l-4 6.5 l-4 -6.5Z M-11 -23 l2 3.5 l-2 3.5 l-2 -3.5Z M11 -23 l2 3.5 l-2 3.5 l-2 -3.5Z"
    fill="#e9c46a"
  />
  <ellipse cy="-36" rx="19" ry="2.5" fill="#a87c22" stroke="#f8e3a3" stroke-width="1.5"/>
}
