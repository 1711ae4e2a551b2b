<svg xmlns="http://www.w3.org/2000/svg" viewBox="-32 -31 64 64">
  <rect x="-32" y="-31" width="64" height="64" rx="14" fill="#191d31"/>
  <path fill="#ffd98a" d="M0-15 4-10 13-13 22-13 27-10 25-3 21 4 17 5 18 10 14 16 8 17 3 11 0 18-3 11-8 17-14 16-18 10-17 5-21 4-25-3-27-10-22-13-13-13-4-10Z"/>
</svg>
