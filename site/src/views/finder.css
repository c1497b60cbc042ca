button { width: 100%; }
p { margin: 0.2rem 0; font-weight: 500; }
