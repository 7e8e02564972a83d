<svg xmlns="http://www.w3.org/2000/svg" viewBox="0 0 32 32">
  <path d="M16 0 32 16 16 32 0 16Z" fill="#ffd84d"/>
  <path d="M16 5 28 17 16 29 4 17Z" fill="#f73f9e"/>
  <path d="M16 10 24 18 16 26 8 18Z" fill="#3577ff"/>
  <path d="M16 15 20 19 16 23 12 19Z" fill="#1fd3ea"/>
</svg>
