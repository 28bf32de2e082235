<svg xmlns="http://www.w3.org/2000/svg" viewBox="0 0 32 32">
  <circle cx="16" cy="16" r="16" fill="#ffb627"/>
  <g fill="none" stroke="#10161f" stroke-width="2" stroke-linecap="round">
    <circle cx="16" cy="16" r="12"/>
    <path d="M12 11h8M9 16h14M12 21h8"/>
  </g>
</svg>
