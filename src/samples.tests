// Figures' files for main.tests, and the whole of two sheets.

pub const roof = "0,4 4,0 8,4 0,4\n4,0 4,4\n"

pub const star = """
  # A star in a pentagon
  10,0 20,7 16,19 4,19 0,7 10,0

  10,0 16,19 0,7 20,7 4,19 10,0  # the star

  """

pub const forty_squares = "0,0 0,8\n0,0 8,0\n2,0 2,8\n0,2 8,2\n4,0 4,8\n0,4 8,4\n6,0 6,8\n0,6 8,6\n"
  + "8,0 8,8\n0,8 8,8\n3,1 5,1 5,3 3,3 3,1\n3,5 5,5 5,7 3,7 3,5\n"

// A line ends 18 short of another.
pub const narrow_gap = "0,0 720,0 360,600 0,0\n360,18 360,600\n"

// The roof's puzzle with a pen of 24.
pub const bold_puzzle = """
  <svg xmlns="http://www.w3.org/2000/svg" xmlns:xlink="http://www.w3.org/1999/xlink" width="800" height="564" viewBox="0 0 800 564" font-family="Helvetica, Arial, sans-serif">
  <title>How many triangles?</title>
  <rect width="800" height="564" fill="#ffffff"/>
  <defs><g id="figure-5218518447305611447" stroke-linecap="round">
  <line x1="0" y1="360" x2="360" y2="0"/>
  <line x1="0" y1="360" x2="720" y2="360"/>
  <line x1="360" y1="0" x2="360" y2="360"/>
  <line x1="360" y1="0" x2="720" y2="360"/>
  </g></defs>
  <text x="400" y="66" font-size="40" font-weight="bold" text-anchor="middle" fill="#1f2933">How many triangles?</text>
  <text x="400" y="102" font-size="18" font-weight="normal" text-anchor="middle" fill="#66727f">Count them at every size and tilt, including those made of smaller regions.</text>
  <g transform="translate(40 140) scale(1)"><use xlink:href="#figure-5218518447305611447" stroke="#1f2933" stroke-width="24"/></g>
  </svg>

  """

// The roof's key with a pen of 10.
pub const bold_key = """
  <svg xmlns="http://www.w3.org/2000/svg" xmlns:xlink="http://www.w3.org/1999/xlink" width="1064" height="436" viewBox="0 0 1064 436" font-family="Helvetica, Arial, sans-serif">
  <title>3 triangles</title>
  <rect width="1064" height="436" fill="#ffffff"/>
  <defs><g id="figure-5218518447305611447" stroke-linecap="round">
  <line x1="0" y1="360" x2="360" y2="0"/>
  <line x1="0" y1="360" x2="720" y2="360"/>
  <line x1="360" y1="0" x2="360" y2="360"/>
  <line x1="360" y1="0" x2="720" y2="360"/>
  </g></defs>
  <g transform="translate(40 42) scale(0.4333)"><use xlink:href="#figure-5218518447305611447" stroke="#1f2933" stroke-width="11"/></g>
  <text x="392" y="56" font-size="18" font-weight="normal" text-anchor="start" fill="#66727f">How many triangles? The key</text>
  <text x="392" y="124" font-size="64" font-weight="bold" text-anchor="start" fill="#1f2933">3 triangles</text>
  <text x="392" y="168" font-size="18" font-weight="normal" text-anchor="start" fill="#66727f">Each is shaded below in a thumbnail of its own.</text>
  <text x="392" y="194" font-size="18" font-weight="normal" text-anchor="start" fill="#66727f">They&#39;re grouped by how many regions they&#39;re made of.</text>
  <g transform="translate(40 240)">
  <g class="heading"><rect x="0" y="0" width="312" height="2" fill="#1f2933"/><text x="0" y="26" font-size="13" font-weight="bold" text-anchor="start" fill="#1f2933">1 region</text><text x="0" y="46" font-size="13" font-weight="normal" text-anchor="start" fill="#66727f">2 triangles</text></g>
  <g class="heading"><rect x="336" y="0" width="144" height="2" fill="#1f2933"/><text x="336" y="26" font-size="13" font-weight="bold" text-anchor="start" fill="#1f2933">2 regions</text><text x="336" y="46" font-size="13" font-weight="normal" text-anchor="start" fill="#66727f">1 triangle</text></g>
  <g class="thumbnail"><g transform="translate(0 66) scale(0.2)"><polygon points="0,360 360,360 360,0" fill="#ffb627"/><use xlink:href="#figure-5218518447305611447" stroke="#66727f" stroke-width="10"/><polygon points="0,360 360,360 360,0" fill="none" stroke="#b93a06" stroke-width="15" stroke-linejoin="round"/></g><text x="72" y="157" font-size="13" font-weight="normal" text-anchor="middle" fill="#1f2933">1</text></g>
  <g class="thumbnail"><g transform="translate(168 66) scale(0.2)"><polygon points="360,360 360,0 720,360" fill="#ffb627"/><use xlink:href="#figure-5218518447305611447" stroke="#66727f" stroke-width="10"/><polygon points="360,360 360,0 720,360" fill="none" stroke="#b93a06" stroke-width="15" stroke-linejoin="round"/></g><text x="240" y="157" font-size="13" font-weight="normal" text-anchor="middle" fill="#1f2933">2</text></g>
  <g class="thumbnail"><g transform="translate(336 66) scale(0.2)"><polygon points="0,360 720,360 360,0" fill="#ffb627"/><use xlink:href="#figure-5218518447305611447" stroke="#66727f" stroke-width="10"/><polygon points="0,360 720,360 360,0" fill="none" stroke="#b93a06" stroke-width="15" stroke-linejoin="round"/></g><text x="408" y="157" font-size="13" font-weight="normal" text-anchor="middle" fill="#1f2933">3</text></g>
  </g>
  </svg>

  """
