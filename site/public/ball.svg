<svg xmlns="http://www.w3.org/2000/svg" viewBox="0 0 32 32">
  <circle cx="16" cy="16" r="15" fill="#dff24b" stroke="#0d2f27" stroke-width="2"/>
  <path d="M6 5a14 14 0 0 1 0 22M26 5a14 14 0 0 0 0 22" fill="none" stroke="#0d2f27" stroke-width="2"/>
</svg>
