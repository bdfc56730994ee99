// The sky and the sea. All of it is drawn in meters, and is wider than any window.

const far_peaks = "M-80,0 L-30,-1 L-24,-2.4 L-20,-1.2 L-16.5,-2.1 L-14,-1.3 L-11.6,-2.7 L-10.4,-2 L-9.4,-2.3 L-7,-0.9 L-5.8,-1.1 L-3.4,0 Z M5,0 L7.6,-0.9 L8.6,-0.7 L11,-1.8 L12.4,-1.1 L14.6,-1.6 L18,-0.7 L24,-2 L31,-0.8 L80,0 Z"
const far_snow = "M-11.6,-2.7 L-10.4,-2 L-11,-1.2 L-11.3,-1.8 L-12.1,-1.1 Z M-9.4,-2.3 L-7,-0.9 L-8.6,-1.2 L-9.2,-0.8 Z M-16.5,-2.1 L-14,-1.3 L-16,-1 Z M11,-1.8 L9.8,-0.6 L9.6,-0.9 L8.6,-0.7 Z M14.6,-1.6 L13.8,-0.7 L12.4,-1.1 Z"

pub view Backdrop() {
  <defs>
    <linearGradient id="sky" gradientUnits="userSpaceOnUse" x1="0" y1="-9" x2="0" y2="0">
      <stop offset="0" stop-color="#7fb0dc"/>
      <stop offset="0.55" stop-color="#bcd0e8"/>
      <stop offset="1" stop-color="#f9d2bb"/>
    </linearGradient>
    <linearGradient id="deep" gradientUnits="userSpaceOnUse" x1="0" y1="0" x2="0" y2="11">
      <stop offset="0" stop-color="#1f7088"/>
      <stop offset="0.45" stop-color="#0e3552"/>
      <stop offset="1" stop-color="#050a1e"/>
    </linearGradient>
    <linearGradient id="ray" gradientUnits="userSpaceOnUse" x1="0" y1="0" x2="0" y2="9">
      <stop offset="0" stop-color="#d5f6ff" stop-opacity="0.13"/>
      <stop offset="1" stop-color="#d5f6ff" stop-opacity="0"/>
    </linearGradient>
    <radialGradient id="glow">
      <stop offset="0" stop-color="#fff3d6" stop-opacity="0.9"/>
      <stop offset="1" stop-color="#ffe2bd" stop-opacity="0"/>
    </radialGradient>
  </defs>
  <rect x="-80" y="-40" width="160" height="40" fill="url(#sky)"/>
  <circle cx="-6" cy="-1.7" r="4.5" fill="url(#glow)"/>
  <circle cx="-6" cy="-1.7" r="0.7" fill="#fffaf0"/>
  <path d={far_peaks} fill="#a5b1d3"/>
  <path d={far_snow} fill="#f3e3e4"/>
  <rect x="-80" y="0" width="160" height="40" fill="url(#deep)"/>
  for ray in -4..5 {
    left = F64(ray) * 4.3 - 1.0
    width = 0.7 + F64(ray.floor_mod(3)) * 0.5
    <path d="M{left},0 h{width} l{3.5 + width},9 h{-2.4 * width} Z" fill="url(#ray)"/>
  }
}

// This goes over the ice and the walruses, to tint whatever is below the surface.
pub view Water() {
  <rect x="-80" y="0" width="160" height="40" fill="#008cc0" opacity="0.38"/>
  <path d="M-80,0 H80" stroke="#eafcff" stroke-width="0.04" opacity="0.8"/>
}
