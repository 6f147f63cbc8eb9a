<svg xmlns="http://www.w3.org/2000/svg" viewBox="0 0 32 32">
  <path d="M16 2C11 9 5 15 5 20a11 10.5 0 0 0 11 10.5z" fill="#c06a34"/>
  <path d="M16 2c5 7 11 13 11 18a11 10.5 0 0 1-11 10.5z" fill="#2f7fb5"/>
</svg>
