// Celeste, who works the desk.

pub view Says(headline: Str, children: view()) {
  <div class="agent">
    <Portrait/>
    <div class="speech">
      <h2 id="agent" tabindex="-1">{headline}</h2>
      <p>children()</p>
    </div>
  </div>
}

view Portrait() {
  <svg class="portrait" viewBox="0 0 100 100" role="img" aria-label="Celeste, the desk agent">
    <rect width="100" height="100" fill="#ffd98a"/>
    <circle cx="50" cy="40" r="29" fill="#2b1a17"/>
    <path d="M12 102c2-19 16-26 38-26s36 7 38 26z" fill="#0e7c86"/>
    <path d="M42 64h16v13l-8 11-8-11z" fill="#7d4a2d"/>
    <path d="M42 74l8 14-10 2-6-13zM58 74l-8 14 10 2 6-13z" fill="#fffaf0"/>
    <ellipse cx="50" cy="49" rx="18" ry="21" fill="#955b38"/>
    <path d="M30 46c0-18 10-22 20-22s20 4 20 22c-5-9-11-12-20-12s-15 3-20 12z" fill="#2b1a17"/>
    <circle cx="43" cy="48" r="2" fill="#2b1a17"/>
    <circle cx="57" cy="48" r="2" fill="#2b1a17"/>
    <path d="M42 57h16c-1 9-15 9-16 0z" fill="#fffaf0"/>
    <g fill="none" stroke="#f5b82e" stroke-width="1.6">
      <circle cx="31" cy="58" r="3.6"/>
      <circle cx="69" cy="58" r="3.6"/>
    </g>
    for petal in 0..5 {
      <circle cx="71" cy="22" r="4.6" fill="#f0604d" transform="rotate({petal * 72} 71 27)"/>
    }
    <circle cx="71" cy="27" r="2.4" fill="#ffd98a"/>
  </svg>
}
