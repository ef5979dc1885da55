<svg xmlns="http://www.w3.org/2000/svg" viewBox="0 0 1400 150">
  <path d="M620 135l90-50 40 18 80-72 50 44 36-20 60 50 70-64 44 34 50-30 80 58 60-40 50 28 70-36v95H620z" fill="#1c547e"/>
  <path d="M830 31l-24 22 16-5 8 9 9-9 14 3zM1046 41l-20 18 14-4 7 8 7-8 12 2z" fill="#7ba7c7"/>
  <g transform="translate(1110 96)">
    <path d="M44 0h9v9h-9z" fill="#d9503f"/>
    <path d="M28 8h42v9h14v11H14V17h14z" fill="#f3f7fa"/>
    <path d="M33 12.500h33M20 22h59" stroke="#123f61" stroke-width="3" stroke-dasharray="4 3"/>
    <path d="M0 27h98l-9 13H9z" fill="#d9503f"/>
  </g>
  <path d="M0 135q35-8 70 0t70 0 70 0 70 0 70 0 70 0 70 0 70 0 70 0 70 0 70 0 70 0 70 0 70 0 70 0 70 0 70 0 70 0 70 0 70 0v15H0z" fill="#2f76a8"/>
</svg>
