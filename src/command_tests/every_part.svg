<svg xmlns="http://www.w3.org/2000/svg" width="792pt" height="612pt" viewBox="0 0 792 612">
<title>Flow of households</title>
<rect width="792" height="612" fill="white"/>
<g transform="translate(178.596 58.096) scale(0.792)" font-family="Arial, Helvetica, 'Liberation Sans', sans-serif">
<g class="bypass">
<path d="M233,287 L223,287 Q218,287 218,292 L218,506 Q218,511 223,511 L227,511" fill="none" stroke="white" stroke-width="6"/>
<path d="M233,287 L223,287 Q218,287 218,292 L218,506 Q218,511 223,511 L227,511" fill="none" stroke="#a34a00" stroke-width="1.3" stroke-dasharray="5 2"/>
<path d="M233,511 L226,514 L226,508 Z" fill="#a34a00"/>
<rect x="211" y="316" width="15" height="16" rx="6" fill="white" stroke="#a34a00" stroke-width="0.8"/>
<text x="218" y="328" font-size="12" font-weight="normal" text-anchor="middle" fill="#a34a00">1</text>
</g>
<g class="route">
<path d="M306,24 L323,24" fill="none" stroke="#3d4f63" stroke-width="1.3"/>
<path d="M329,24 L322,27 L322,21 Z" fill="#3d4f63"/>
<text x="317" y="17" font-size="12" font-weight="normal" text-anchor="middle" fill="#1c2733">1</text>
</g>
<g class="route">
<path d="M306,97 L323,97" fill="none" stroke="#3d4f63" stroke-width="1.3"/>
<path d="M329,97 L322,100 L322,94 Z" fill="#3d4f63"/>
<text x="317" y="90" font-size="12" font-weight="normal" text-anchor="middle" fill="#1c2733">1</text>
</g>
<g class="route">
<path d="M211,43 L211,67" fill="none" stroke="#3d4f63" stroke-width="1.3"/>
<path d="M211,73 L214,66 L208,66 Z" fill="#3d4f63"/>
<text x="217" y="60" font-size="12" font-weight="normal" text-anchor="start" fill="#1c2733">6</text>
</g>
<g class="route">
<path d="M211,116 L211,140" fill="none" stroke="#3d4f63" stroke-width="1.3"/>
<path d="M211,146 L214,139 L208,139 Z" fill="#3d4f63"/>
<text x="217" y="133" font-size="12" font-weight="normal" text-anchor="start" fill="#1c2733">5</text>
</g>
<g class="route">
<path d="M211,206 L211,236 L95,236 L95,260" fill="none" stroke="#3d4f63" stroke-width="1.3"/>
<path d="M95,266 L98,259 L92,259 Z" fill="#3d4f63"/>
<text x="101" y="253" font-size="12" font-weight="normal" text-anchor="start" fill="#1c2733">2</text>
</g>
<g class="route">
<path d="M211,206 L211,236 L328,236 L328,260" fill="none" stroke="#3d4f63" stroke-width="1.3"/>
<path d="M328,266 L331,259 L325,259 Z" fill="#3d4f63"/>
<text x="334" y="253" font-size="12" font-weight="normal" text-anchor="start" fill="#1c2733">2</text>
</g>
<g class="route">
<path d="M95,309 L95,333" fill="none" stroke="#3d4f63" stroke-width="1.3"/>
<path d="M95,339 L98,332 L92,332 Z" fill="#3d4f63"/>
<text x="101" y="326" font-size="12" font-weight="normal" text-anchor="start" fill="#1c2733">2</text>
</g>
<g class="route">
<path d="M95,428 L95,452" fill="none" stroke="#3d4f63" stroke-width="1.3"/>
<path d="M95,458 L98,451 L92,451 Z" fill="#3d4f63"/>
<text x="101" y="445" font-size="12" font-weight="normal" text-anchor="start" fill="#1c2733">1</text>
</g>
<g class="route">
<path d="M328,309 L328,333" fill="none" stroke="#3d4f63" stroke-width="1.3"/>
<path d="M328,339 L331,332 L325,332 Z" fill="#3d4f63"/>
<text x="334" y="326" font-size="12" font-weight="normal" text-anchor="start" fill="#1c2733">1</text>
</g>
<g class="route">
<path d="M328,428 L328,452" fill="none" stroke="#3d4f63" stroke-width="1.3"/>
<path d="M328,458 L331,451 L325,451 Z" fill="#3d4f63"/>
<text x="334" y="445" font-size="12" font-weight="normal" text-anchor="start" fill="#1c2733">1</text>
</g>
<g class="stage">
<rect x="116" y="0" width="190" height="43" rx="3" fill="#e6eff8" stroke="#2f5d8a" stroke-dasharray="none"/>
<text x="123" y="17" font-size="12" font-weight="bold" text-anchor="start" fill="#1c2733">All households</text>
<text x="123" y="34" font-size="12" font-weight="normal" text-anchor="start" fill="#1c2733">Approached</text>
<text x="299" y="34" font-size="12" font-weight="normal" text-anchor="end" fill="#1c2733">7</text>
</g>
<g class="set_aside">
<rect x="329" y="0" width="220" height="43" rx="3" fill="#fff5f4" stroke="#a8322b" stroke-dasharray="2 2"/>
<text x="336" y="17" font-size="12" font-weight="bold" text-anchor="start" fill="#1c2733">Set aside</text>
<text x="336" y="34" font-size="12" font-weight="normal" text-anchor="start" fill="#1c2733">Impossible history, listed separately</text>
<text x="542" y="34" font-size="12" font-weight="normal" text-anchor="end" fill="#1c2733">1</text>
</g>
<g class="stage">
<rect x="116" y="73" width="190" height="43" rx="3" fill="#e6eff8" stroke="#2f5d8a" stroke-dasharray="none"/>
<text x="123" y="90" font-size="12" font-weight="bold" text-anchor="start" fill="#1c2733">Usable histories</text>
<text x="123" y="107" font-size="12" font-weight="normal" text-anchor="start" fill="#1c2733">Households</text>
<text x="299" y="107" font-size="12" font-weight="normal" text-anchor="end" fill="#1c2733">6</text>
</g>
<g class="departures">
<rect x="329" y="73" width="220" height="43" rx="3" fill="#f6f6f3" stroke="#85898c" stroke-dasharray="none"/>
<text x="336" y="90" font-size="12" font-weight="bold" text-anchor="start" fill="#1c2733">Left the study</text>
<text x="527" y="107" font-size="12" font-weight="normal" text-anchor="start" direction="rtl" fill="#1c2733">מחלת COVID קשה</text>
<text x="542" y="107" font-size="12" font-weight="normal" text-anchor="end" fill="#1c2733">1</text>
</g>
<g class="stage">
<rect x="116" y="146" width="190" height="60" rx="3" fill="#e6eff8" stroke="#2f5d8a" stroke-dasharray="none"/>
<text x="123" y="163" font-size="12" font-weight="bold" text-anchor="start" fill="#1c2733">Screening</text>
<text x="123" y="180" font-size="12" font-weight="normal" text-anchor="start" fill="#1c2733">Screened</text>
<text x="299" y="180" font-size="12" font-weight="normal" text-anchor="end" fill="#1c2733">5</text>
<text x="123" y="197" font-size="12" font-weight="normal" text-anchor="start" fill="#1c2733">No later record</text>
<text x="299" y="197" font-size="12" font-weight="normal" text-anchor="end" fill="#1c2733">1</text>
</g>
<g class="stage">
<rect x="0" y="266" width="190" height="43" rx="3" fill="#e6eff8" stroke="#2f5d8a" stroke-dasharray="none"/>
<text x="7" y="283" font-size="12" font-weight="bold" text-anchor="start" fill="#1c2733">Usual care</text>
<text x="7" y="300" font-size="12" font-weight="normal" text-anchor="start" fill="#1c2733">Assigned</text>
<text x="183" y="300" font-size="12" font-weight="normal" text-anchor="end" fill="#1c2733">2</text>
</g>
<g class="stage">
<rect x="233" y="266" width="190" height="43" rx="3" fill="#e6eff8" stroke="#2f5d8a" stroke-dasharray="none"/>
<text x="240" y="283" font-size="12" font-weight="bold" text-anchor="start" fill="#1c2733">Visits</text>
<text x="240" y="300" font-size="12" font-weight="normal" text-anchor="start" fill="#1c2733">Assigned</text>
<text x="416" y="300" font-size="12" font-weight="normal" text-anchor="end" fill="#1c2733">2</text>
</g>
<g class="stage">
<rect x="0" y="339" width="190" height="89" rx="3" fill="#e6eff8" stroke="#2f5d8a" stroke-dasharray="none"/>
<text x="7" y="356" font-size="12" font-weight="bold" text-anchor="start" fill="#1c2733">Round 1</text>
<text x="7" y="373" font-size="12" font-weight="normal" text-anchor="start" fill="#1c2733">Interviewed</text>
<text x="183" y="373" font-size="12" font-weight="normal" text-anchor="end" fill="#1c2733">2</text>
<text x="7" y="390" font-size="12" font-weight="normal" text-anchor="start" fill="#1c2733">Did not return</text>
<text x="183" y="390" font-size="12" font-weight="normal" text-anchor="end" fill="#1c2733">1</text>
</g>
<g class="stage">
<rect x="233" y="339" width="190" height="89" rx="3" fill="#e6eff8" stroke="#2f5d8a" stroke-dasharray="none"/>
<text x="240" y="356" font-size="12" font-weight="bold" text-anchor="start" fill="#1c2733">Round 1</text>
<text x="240" y="373" font-size="12" font-weight="normal" text-anchor="start" fill="#1c2733">Interviewed</text>
<text x="416" y="373" font-size="12" font-weight="normal" text-anchor="end" fill="#1c2733">1</text>
<rect class="missed" x="236" y="382" width="184" height="43" rx="2" fill="white" stroke="#5b3f86" stroke-width="0.8"/>
<text x="240" y="399" font-size="12" font-weight="bold" text-anchor="start" fill="#5b3f86">Missed this round</text>
<text x="416" y="399" font-size="12" font-weight="bold" text-anchor="end" fill="#5b3f86">1</text>
<text x="248" y="416" font-size="12" font-weight="normal" text-anchor="start" fill="#5b3f86">Away</text>
<text x="416" y="416" font-size="12" font-weight="normal" text-anchor="end" fill="#5b3f86">1</text>
</g>
<g class="stage">
<rect x="0" y="458" width="190" height="106" rx="3" fill="#e6eff8" stroke="#2f5d8a" stroke-dasharray="none"/>
<text x="7" y="475" font-size="12" font-weight="bold" text-anchor="start" fill="#1c2733">Round 2</text>
<text x="7" y="492" font-size="12" font-weight="normal" text-anchor="start" fill="#1c2733">Interviewed</text>
<text x="183" y="492" font-size="12" font-weight="normal" text-anchor="end" fill="#1c2733">1</text>
<text x="7" y="509" font-size="12" font-weight="normal" text-anchor="start" fill="#1c2733">Finished here</text>
<text x="183" y="509" font-size="12" font-weight="normal" text-anchor="end" fill="#1c2733">1</text>
<rect class="missed" x="3" y="518" width="184" height="43" rx="2" fill="white" stroke="#5b3f86" stroke-width="0.8"/>
<text x="7" y="535" font-size="12" font-weight="bold" text-anchor="start" fill="#5b3f86">Missed this round</text>
<text x="183" y="535" font-size="12" font-weight="bold" text-anchor="end" fill="#5b3f86">1</text>
<text x="15" y="552" font-size="12" font-weight="normal" text-anchor="start" fill="#5b3f86">No reason recorded</text>
<text x="183" y="552" font-size="12" font-weight="normal" text-anchor="end" fill="#5b3f86">1</text>
</g>
<g class="stage">
<rect x="233" y="458" width="190" height="106" rx="3" fill="#e6eff8" stroke="#2f5d8a" stroke-dasharray="none"/>
<text x="240" y="475" font-size="12" font-weight="bold" text-anchor="start" fill="#1c2733">Round 2</text>
<text x="240" y="492" font-size="12" font-weight="normal" text-anchor="start" fill="#1c2733">Interviewed</text>
<text x="416" y="492" font-size="12" font-weight="normal" text-anchor="end" fill="#1c2733">2</text>
<text x="240" y="509" font-size="12" font-weight="normal" text-anchor="start" fill="#1c2733">Finished here</text>
<text x="416" y="509" font-size="12" font-weight="normal" text-anchor="end" fill="#1c2733">2</text>
</g>
<text x="0" y="-22" font-size="17" font-weight="bold" text-anchor="start" fill="#1c2733">Flow of households</text>
<text x="0" y="591" font-size="12" font-weight="normal" text-anchor="start" fill="#1c2733">Numbers are households. A dashed route carries those that missed the boxes it passes, and returned</text>
<text x="0" y="605" font-size="12" font-weight="normal" text-anchor="start" fill="#1c2733">later. A household with several reasons for leaving is counted once, under the highest-ranked. The</text>
<text x="0" y="619" font-size="12" font-weight="normal" text-anchor="start" fill="#1c2733">frame “Missed this round” counts those that weren&#39;t interviewed then, each under its highest-ranked</text>
<text x="0" y="633" font-size="12" font-weight="normal" text-anchor="start" fill="#1c2733">reason. They don&#39;t pass through that box, so don&#39;t add them to its other numbers. Those that “Did not</text>
<text x="0" y="647" font-size="12" font-weight="normal" text-anchor="start" fill="#1c2733">return” missed a later round, and have no record of leaving. Rounds not shown, and ignored for</text>
<text x="0" y="661" font-size="12" font-weight="normal" text-anchor="start" fill="#1c2733">endings: ⁧סבב T3 אחרון⁩.</text>
</g>
</svg>
