<svg xmlns="http://www.w3.org/2000/svg" viewBox="0 0 32 32">
  <path d="M14 2h12v16a7 7 0 0 1-3 6l-9 5a6 6 0 0 1-6-10l6-4z" fill="#e03a3e"/>
  <path d="M14 5h12M14 11h12" stroke="#ffd23f" stroke-width="3"/>
</svg>
