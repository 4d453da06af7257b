.person { display: flex; align-items: center; gap: 0.75rem }
.person small { display: block; font-weight: normal }
