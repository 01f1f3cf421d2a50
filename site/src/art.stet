// Draws the imaginary pictures. Each shape's class is a part in a scheme of colors, from art.css.
import /share/pictures { Artwork, Picture }

// A picture's title is always written nearby, so screen readers skip the drawing.
pub view Art(art: Artwork) {
  <svg
    class="art {art.colors.name}"
    viewBox="0 0 120 90"
    preserveAspectRatio="xMidYMid slice"
    aria-hidden="true"
  >
    <rect class="sky" width="120" height="90"/>
    match art.motif {
      :fox => <Fox/>
      :whale => <Whale/>
      :lighthouse => <Lighthouse/>
      :balloon => <Balloon/>
      :teapot => <Teapot/>
      :moth => <Moth/>
      :peaks => <Peaks/>
      :tulips => <Tulips/>
    }
  </svg>
}

// A strip of a series' first few pictures, for the top of its card.
pub view Cover(pictures: [Picture]) {
  <div class="cover">
    for picture in pictures[..min(3, pictures.size)] { <Art art={picture.art}/> }
  </div>
}

view Fox() {
  <circle class="glow" cx="92" cy="21" r="11"/>
  <path class="mid" d="M0 70V52l7-20 6 18 7-26 9 30 5-10 7 26zM88 70l9-26 5 12 8-24 10 28v10z"/>
  <path class="deep" d="M0 68q60-10 120 0v22H0z"/>
  <path class="accent" d="M42 80q-2-22 9-36h12q10 14 9 27 13-2 14-20 16 26-14 29z"/>
  <path class="paper" d="M86 51q6 9 4 17l-3-4-4 0q3-6 3-13zM50 48h14l-7 21z"/>
  <path class="accent" d="M42 15l10 11h10l10-11 1 18 4 6-20 14-20-14 4-6z"/>
  <path class="paper" d="M37 39q14-2 20 12 6-14 20-12L57 53zM44 20l5 6-5 3zM70 20l-5 6 5 3z"/>
  <circle class="deep" cx="50" cy="36" r="1.4"/>
  <circle class="deep" cx="64" cy="36" r="1.4"/>
  <circle class="deep" cx="57" cy="51" r="2"/>
}

view Whale() {
  <circle class="glow" cx="74" cy="24" r="13"/>
  <path class="mid" d="M0 52q10-6 20 0t20 0 20 0 20 0 20 0 20 0v38H0z"/>
  <path
    class="deep"
    d="M18 56q0-20 24-20 18 0 30 14 14 8 18-8-9-3-9-12 9 1 12 7 4-6 13-5-2 9-10 11-1 32-46 31-32 0-32-18z"
  />
  <path
    class="paper"
    d="M19 61q22 6 42 12-36 5-42-12zM38 33q-1-10-9-11 7-5 10 4 3-12 11-7-9 2-10 14z"
  />
  <circle class="paper" cx="33" cy="54" r="1.6"/>
  <path class="accent" d="M92 78q6-5 12-1l4-3v8l-4-3q-6 4-12-1zM8 82q4-4 9-1l3-2v6l-3-2q-5 3-9-1z"/>
}

view Lighthouse() {
  <path class="glow" d="M60 23L0 6v30zM60 23l60-17v30z" opacity="0.8"/>
  <path class="mid" d="M0 68q10-5 20 0t20 0 20 0 20 0 20 0 20 0v22H0z"/>
  <path class="paper" d="M54 18h12v11l5 45H49l5-45z"/>
  <path class="accent" d="M53 38h14l1 9H52zM51 56h18l1 9H50zM51 18l9-9 9 9z"/>
  <path class="deep" d="M50 27h20v3H50zM24 90l12-13 10-5h28l13 7 9 11z"/>
  <circle class="glow" cx="60" cy="23" r="3"/>
}

view Balloon() {
  <circle class="glow" cx="24" cy="60" r="15"/>
  <path
    class="paper"
    d="M84 36a6 6 0 0 1 8-6 8 8 0 0 1 15 1 4 4 0 0 1 3 5zM8 22a5 5 0 0 1 7-5 6 6 0 0 1 12 5z"
  />
  <path class="mid" d="M0 72q26-14 58 2 34-20 62-8v24H0z"/>
  <path class="accent" d="M55 54Q39 40 39 28a21 21 0 0 1 42 0q0 12-16 26z"/>
  <path class="paper" d="M58 54Q43 20 60 7q17 13 2 47z"/>
  <path class="deep" d="M55 54h1l1 6h6l1-6h1l-1 12h-8zM0 84q60-12 120 0v6H0z"/>
}

view Teapot() {
  <circle class="glow" cx="60" cy="44" r="33"/>
  <path class="mid" d="M0 72h120v18H0z"/>
  <path
    class="deep"
    d="M76 44q22-8 20 9-2 12-18 13v-5q12-1 13-9 0-8-13-3zM48 37q12-12 24 0zM46 72h28v4H46z"
  />
  <path class="accent" d="M46 38h28q18 20 2 34H44q-12-6-14-20-1-7-7-10 11-3 13 6l2 4q2-8 8-14z"/>
  <circle class="deep" cx="60" cy="29" r="3"/>
  <path class="paper" d="M60 46l3 7 7 3-7 3-3 7-3-7-7-3 7-3zM24 37q-7-6-2-12t0-11q8 5 3 12t-1 11z"/>
}

view Moth() {
  <circle class="glow" cx="60" cy="42" r="34"/>
  <path
    class="mid"
    d="M60 46Q30 44 33 62q3 10 11 8l-2 13q14-12 18-30 4 18 18 30l-2-13q8 2 11-8 3-18-27-16z"
  />
  <path class="accent" d="M60 38Q36 18 14 26q2 30 46 24 44 6 46-24-22-8-46 12z"/>
  <circle class="paper" cx="36" cy="36" r="5.5"/>
  <circle class="paper" cx="84" cy="36" r="5.5"/>
  <circle class="deep" cx="36" cy="36" r="2.5"/>
  <circle class="deep" cx="84" cy="36" r="2.5"/>
  <path
    class="deep"
    d="M60 30q9 8 0 36-9-28 0-36zM59 31q-10-4-11-14 8 3 11 14zM61 31q10-4 11-14-8 3-11 14z"
  />
}

view Peaks() {
  <circle class="glow" cx="82" cy="26" r="14"/>
  <path class="mid" d="M0 66l14-20 9 9 27-39 28 38 14-16 28 32v20H0z"/>
  <path class="paper" d="M50 16l13 18-8-3-5 7-5-7-7 2zM92 38l9 10-7-1-3 4-6-5z"/>
  <path class="deep" d="M0 76l6-16 5 14 6-20 7 21q36-6 72 0l6-18 6 17 5-12 7 16v12H0z"/>
  <path class="accent" d="M52 80V69l10-9 10 9v11z"/>
  <path class="glow" d="M59 70h6v6h-6z"/>
}

view Tulips() {
  <circle class="glow" cx="86" cy="24" r="15"/>
  <path
    class="mid"
    d="M60 86Q42 74 44 54q14 10 16 32 2-24 18-34 0 22-18 34zM32 88Q14 80 12 64q16 6 20 24zM88 88q4-16 20-22-2 16-20 22z"
  />
  <path class="deep" d="M59 38h2v48h-2zM31 52h2v36h-2zM87 56h2v32h-2zM0 86q60-8 120 0v4H0z"/>
  <path
    class="accent"
    d="M48 14l7 7 5-10 5 10 7-7q4 27-12 27T48 14zM79 38l5 5 4-8 4 8 5-5q3 21-9 21t-9-21z"
  />
  <path class="paper" d="M22 31l6 6 4-9 4 9 6-6q3 23-10 23T22 31z"/>
}
