<svg xmlns="http://www.w3.org/2000/svg" viewBox="0 0 800 52">
  <path fill="#183656" d="M0 52 90 34l40 8 70-24 50 20 50-12 60 16 120-28 60 22 50-14 70 20 40-6 100 16z"/>
  <path fill="#224a74" d="m150 52 100-20 40 9 60-19 22 7 48-23 56 28 34-9 90 27z"/>
  <path fill="#c9ddf0" d="m420 6 24 12-13-2-7 6-7-7-20 2z"/>
  <path stroke="#7fa3c7" stroke-width=".7" d="M215 40 418 7"/>
  <path stroke="#c9ddf0" d="M280 29.5v4M350 18v4"/>
  <path fill="#e5483c" d="M275 33h10v8h-10zm70-11h10v8h-10z"/>
  <path fill="#c9ddf0" d="M276.5 34.5h7v3h-7zm70-11h7v3h-7z"/>
</svg>
