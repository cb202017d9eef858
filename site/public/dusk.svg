<svg xmlns="http://www.w3.org/2000/svg" viewBox="0 0 640 170">
  <circle cx="300" cy="138" r="50" fill="#ffc766"/>
  <g fill="#1c1412">
    <path d="M0 170q90-9 190-10t220-2 170 3q40 3 60 9z"/>
    <!-- An acacia. -->
    <path d="M484 162q6-30 0-50l-36-36 4-3 36 30 2-34h5l1 36 40-30 3 3-41 38q-3 24 3 46z"/>
    <path d="M398 76q8-14 38-16 10-16 48-15 30-9 56 3 32 0 42 14 22 4 24 14-30 7-66 3-40 5-70-2-40 5-72-1z"/>
    <!-- A giraffe. -->
    <path d="M276 161l2-24-2-10q1-8 11-9l13-5 15-29 1-7 2 0 1 5 3 1 9 7-1 3-9-2-10 30-1 12 2 28h-3l-4-25-2 25h-3l-1-26-12 1-1 11 2 14h-3l-3-15-3 15z"/>
    <!-- The tent, the generator and a camera on its tripod. -->
    <path d="M372 160l30-38h30l30 38z"/>
    <path d="M524 146h30v15h-30zM546 138h3v9h-3z"/>
    <path d="M196 128h15v3h17v-2h5v10h-5v-2h-17v3h-5l9 22h-2l-9-19v19h-2v-19l-9 19h-2l9-22h-4z"/>
  </g>
  <path d="M391 159l11-25 11 25z" fill="#ffc766"/>
  <circle cx="531" cy="152" r="1.8" fill="#8fe08a"/>
</svg>
