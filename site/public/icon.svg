<svg xmlns="http://www.w3.org/2000/svg" viewBox="-104 -104 208 208">
  <path fill="#d6362f" d="M -57 -27 H 57 C 100 10 96 70 52 100 H -52 C -96 70 -100 10 -57 -27"/>
  <circle fill="#f7c548" cy="-42" r="58"/>
  <circle fill="#ffe6cc" cy="-44" r="37"/>
  <path fill="#6b3517" d="M -37 -44 A 37 37 0 0 1 37 -44 L 0 -66 Z"/>
  <ellipse fill="#fff4dc" cy="60" rx="36" ry="28"/>
</svg>
