<svg xmlns="http://www.w3.org/2000/svg" viewBox="0 0 1600 300">
  <defs>
    <g id="acacia">
      <path d="M-7 0C-2-30-4-52-14-72L-62-118H-52L-8-82-12-122H-5L2-80 48-120H58L8-66C6-44 6-20 11 0Z"/>
      <path d="M-118-116Q-104-136-72-135Q-54-154-16-150Q14-162 44-148Q82-150 96-134Q118-132 126-117Q70-108 20-115Q-50-107-118-116Z"/>
    </g>
    <path id="giraffe" d="M-24 0-22-36Q-28-50-20-58L10-70 34-122 33-132 36-132 38-124 42-124 56-114 54-109 41-112 24-62Q24-48 19-42L22 0H18L13-40H10L8 0H4L3-41-11-40-10 0H-14L-17-32-20 0Z"/>
  </defs>
  <path d="M0 262Q200 236 420 258T860 256T1280 250T1600 258V300H0Z"/>
  <use href="#acacia" transform="translate(90 262) scale(1.15)"/>
  <use href="#acacia" transform="translate(1130 256) scale(-.55 .55)"/>
  <use href="#acacia" transform="translate(1510 266) scale(-1.2 1.2)"/>
  <use href="#giraffe" transform="translate(1270 256) scale(.85)"/>
  <use href="#giraffe" transform="translate(1345 258) scale(.55)"/>
</svg>
