<svg xmlns="http://www.w3.org/2000/svg" viewBox="-5 -4.5 7 7">
  <rect x="-5" y="-4.5" width="7" height="7" rx="1.4" fill="#14132b"/>
  <path d="M0 0H1V-1H0V-2H-1V-1H-2V-2H-3V-1H-2V0H-3V1H-4V0" transform="translate(0 -0.5)"
    fill="none" stroke="#ff9d2e" stroke-width="0.5" stroke-linecap="round" stroke-linejoin="round"/>
</svg>
