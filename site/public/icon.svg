<svg xmlns="http://www.w3.org/2000/svg" viewBox="0 0 32 32">
  <rect width="32" height="32" rx="7" fill="#1d2433"/>
  <rect x="5" y="6" width="12" height="9" rx="2" fill="#5db6ec"/>
  <rect x="5" y="17" width="7" height="9" rx="2" fill="#62cf95"/>
  <rect x="19" y="6" width="8" height="20" rx="2" fill="#b19bf7"/>
</svg>
