<svg xmlns="http://www.w3.org/2000/svg" width="1920" height="1080" viewBox="0 0 1280 720">
  <defs>
    <radialGradient id="glow" cx="640" cy="520" r="800" gradientUnits="userSpaceOnUse">
      <stop stop-color="#ff9a3d"/><stop offset=".42" stop-color="#ec3a5c"/><stop offset="1" stop-color="#4d1478"/>
    </radialGradient>
  </defs>
  <rect width="1280" height="720" fill="url(#glow)"/>
  <path d="M640 520L1634 632L1584 850ZM640 520L1487 1052L1347 1227ZM640 520L1172 1367L970 1464ZM640 520L752 1514L528 1514ZM640 520L310 1464L108 1367ZM640 520L-67 1227L-207 1052ZM640 520L-304 850L-354 632ZM640 520L-354 408L-304 190ZM640 520L-207 -12L-67 -187ZM640 520L108 -327L310 -424ZM640 520L528 -474L752 -474ZM640 520L970 -424L1172 -327ZM640 520L1347 -187L1487 -12ZM640 520L1584 190L1634 408Z" fill="#fff" opacity=".08"/>
  <g stroke="#2a1033" stroke-width="7" stroke-linejoin="round" stroke-linecap="round">
    <!-- The jacket, the neck and the scarf -->
    <path d="M436 730C440 660 490 636 570 622H710C790 636 840 660 844 730Z" fill="#fff"/>
    <path d="M596 580V632Q640 664 684 632V580Z" fill="#d98c5f"/>
    <path d="M578 616Q640 668 702 616L714 642Q640 700 566 642Z" fill="#19b8a6"/>
    <path d="M640 668L606 716L640 704L676 716Z" fill="#19b8a6"/>
    <!-- The head -->
    <circle cx="524" cy="492" r="24" fill="#eaa678"/><circle cx="756" cy="492" r="24" fill="#eaa678"/>
    <path d="M530 400H750V500C750 580 700 624 640 624S530 580 530 500Z" fill="#f5b88c"/>
    <g fill="#f08a76" stroke="none"><circle cx="562" cy="536" r="19"/><circle cx="718" cy="536" r="19"/></g>
    <ellipse cx="594" cy="480" rx="30" ry="34" fill="#fff"/><ellipse cx="686" cy="480" rx="30" ry="34" fill="#fff"/>
    <circle cx="598" cy="474" r="9" fill="#2a1033"/><circle cx="682" cy="474" r="9" fill="#2a1033"/>
    <path d="M562 438Q584 416 614 426M718 438Q696 416 666 426" fill="none" stroke-width="9"/>
    <ellipse cx="640" cy="574" rx="27" ry="33" fill="#6b1530"/>
    <path d="M622 592Q640 574 658 592Q640 612 622 592Z" fill="#ff7b8e" stroke="none"/>
    <path d="M640 524C620 510 604 548 572 528C580 560 626 558 640 538C654 558 700 560 708 528C676 548 660 510 640 524Z" fill="#2a1033" stroke-width="3"/>
    <!-- The hat, which has caught fire -->
    <path d="M722 330C706 296 736 284 730 252C752 262 758 278 758 288C766 282 770 274 770 266C796 296 792 336 758 350Z" fill="#ffd23d" stroke-width="6"/>
    <path d="M538 372C480 356 500 282 562 294C576 240 704 240 718 294C780 282 800 356 742 372Z" fill="#fff"/>
    <path d="M590 366Q580 340 588 318M640 364V306M690 366Q700 340 692 318" fill="none" stroke="#cfc3dc" stroke-width="6"/>
    <path d="M530 368Q640 352 750 368V408Q640 392 530 408Z" fill="#fff"/>
  </g>
</svg>
