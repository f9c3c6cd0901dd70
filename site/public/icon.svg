<svg xmlns="http://www.w3.org/2000/svg" viewBox="-17 -17 34 34" fill="#ecdcbc" stroke="#7a573f">
  <circle r="16.2" fill="#c97a52"/>
  <path transform="rotate(0)" d="M0 0 5.9 -8.1 0 -16.2 -5.9 -8.1Z"/>
  <path transform="rotate(72)" d="M0 0 5.9 -8.1 0 -16.2 -5.9 -8.1Z"/>
  <path transform="rotate(144)" d="M0 0 5.9 -8.1 0 -16.2 -5.9 -8.1Z"/>
  <path transform="rotate(216)" d="M0 0 5.9 -8.1 0 -16.2 -5.9 -8.1Z"/>
  <path transform="rotate(288)" d="M0 0 5.9 -8.1 0 -16.2 -5.9 -8.1Z"/>
</svg>
