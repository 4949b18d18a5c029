<svg xmlns="http://www.w3.org/2000/svg" viewBox="0 0 32 32" stroke="#2c3547" stroke-width="1.5" stroke-linecap="round" stroke-linejoin="round">
  <rect x="1" y="1" width="30" height="30" rx="7" fill="#f3aeb0"/>
  <path d="M16 15Q10 11 16 3Q22 11 16 15M11 17Q4 16 5 8Q13 10 11 17M21 17Q28 16 27 8Q19 10 21 17" fill="#1f8a48"/>
  <ellipse cx="16" cy="21" rx="10" ry="7" fill="#86d15a"/>
  <path d="M12 19v1M20 19v1M14 23q2 2 4 0" fill="none"/>
</svg>
