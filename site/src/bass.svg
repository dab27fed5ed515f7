<svg xmlns="http://www.w3.org/2000/svg" viewBox="0 0 44 300" preserveAspectRatio="xMinYMin slice">
  <path d="M7 49c0-6 5-9 10-9c8 0 12 5 12 11c0 12-11 19-22 23c9-6 16-12 16-23c0-5-2-9-6-9c-4 0-7 2-8 6z"/>
  <circle cx="11" cy="50" r="4"/>
  <circle cx="34" cy="45" r="2"/>
  <circle cx="34" cy="55" r="2"/>
</svg>
