<svg xmlns="http://www.w3.org/2000/svg" viewBox="0 0 32 32">
  <rect width="32" height="32" rx="7" fill="#14564f"/>
  <g transform="rotate(20 16 16)">
    <rect x="9.5" y="4" width="13" height="24" rx="2.5" fill="#fffaf0"/>
    <path d="M11.5 16h9" stroke="#a89a7e"/>
    <circle cx="16" cy="10" r="1.7"/><circle cx="13.3" cy="19.5" r="1.7"/><circle cx="18.7" cy="24.5" r="1.7"/>
  </g>
</svg>
