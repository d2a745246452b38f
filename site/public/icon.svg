<svg xmlns="http://www.w3.org/2000/svg" viewBox="0 0 32 32">
  <path d="M2 20A18 18 0 0 1 20 2h6a4 4 0 0 1 4 4v20a4 4 0 0 1-4 4H6a4 4 0 0 1-4-4z" fill="#5b4bdb"/>
  <path d="M7 20A13 13 0 0 1 20 7h5v18H7z" fill="#ebe8ff"/>
  <circle cx="18" cy="18" r="3" fill="#5b4bdb"/>
</svg>
