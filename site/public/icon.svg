<svg xmlns="http://www.w3.org/2000/svg" viewBox="0 0 32 32">
  <rect width="32" height="32" rx="7" fill="#1f2342"/>
  <path d="M16 2l8 27H8z" fill="#e2d2ff"/>
  <path d="M8.6 27l13.1-5.8 1 3.4L12.8 29H8zM11.4 17.5l7.9-4.3 1 3.3-10.1 5.1zM14 8.7l3.4-2 .9 3-5.4 2.9z" fill="#ffc21f"/>
</svg>
