<svg xmlns="http://www.w3.org/2000/svg" viewBox="0 0 16 16">
  <rect x="4.5" y="0.5" width="7" height="7" fill="#de4f43"/>
  <rect x="0.5" y="8.5" width="7" height="7" fill="#1f8a78"/>
  <rect x="8.5" y="8.5" width="7" height="7" fill="#f2b93f"/>
</svg>
