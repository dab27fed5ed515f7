<svg xmlns="http://www.w3.org/2000/svg" viewBox="0 0 44 300" preserveAspectRatio="xMinYMin slice">
  <g fill="none" stroke="#000" stroke-linecap="round" stroke-linejoin="round">
    <path stroke-width="1.7" d="M21 76c-6-3-5-12 3-12c9 0 11 16-2 17c-9 0-13-7-13-13c0-14 18-20 18-34c0-4-1-7-3-8c-4 3-6 10-4 18l7 43c1 8-8 10-11 5"/>
    <path stroke-width="3.2" d="M10 65c2-10 12-15 16-25M19 68c2-4 10-5 12 2"/>
  </g>
  <circle cx="17.5" cy="90" r="3.4"/>
</svg>
