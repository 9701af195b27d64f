<svg xmlns="http://www.w3.org/2000/svg" width="595pt" height="842pt" viewBox="0 0 595 842">
<title>Healthy Homes Survey: flow of households</title>
<rect width="595" height="842" fill="white"/>
<g transform="translate(70.640 56.880) scale(0.760)" font-family="Arial, Helvetica, 'Liberation Sans', sans-serif">
<g class="bypass">
<path d="M0,404 L-10,404 Q-15,404 -15,409 L-15,594 Q-15,599 -10,599 L-6,599" fill="none" stroke="white" stroke-width="6"/>
<path d="M0,404 L-10,404 Q-15,404 -15,409 L-15,594 Q-15,599 -10,599 L-6,599" fill="none" stroke="#a34a00" stroke-width="1.3" stroke-dasharray="5 2"/>
<path d="M0,599 L-7,602 L-7,596 Z" fill="#a34a00"/>
<rect x="-22" y="431" width="15" height="16" rx="6" fill="white" stroke="#a34a00" stroke-width="0.8"/>
<text x="-15" y="443" font-size="12" font-weight="normal" text-anchor="middle" fill="#a34a00">4</text>
</g>
<g class="bypass">
<path d="M348,394 L338,394 Q333,394 333,399 L333,692 Q333,697 338,697 L342,697" fill="none" stroke="white" stroke-width="6"/>
<path d="M348,394 L338,394 Q333,394 333,399 L333,692 Q333,697 338,697 L342,697" fill="none" stroke="#a34a00" stroke-width="1.3" stroke-dasharray="5 2"/>
<path d="M348,697 L341,700 L341,694 Z" fill="#a34a00"/>
<rect x="326" y="431" width="15" height="16" rx="6" fill="white" stroke="#a34a00" stroke-width="0.8"/>
<text x="333" y="443" font-size="12" font-weight="normal" text-anchor="middle" fill="#a34a00">6</text>
</g>
<g class="bypass">
<path d="M0,509 L-29,509 Q-34,509 -34,514 L-34,682 Q-34,687 -29,687 L-6,687" fill="none" stroke="white" stroke-width="6"/>
<path d="M0,509 L-29,509 Q-34,509 -34,514 L-34,682 Q-34,687 -29,687 L-6,687" fill="none" stroke="#a34a00" stroke-width="1.3" stroke-dasharray="5 2"/>
<path d="M0,687 L-7,690 L-7,684 Z" fill="#a34a00"/>
<rect x="-41" y="546" width="15" height="16" rx="6" fill="white" stroke="#a34a00" stroke-width="0.8"/>
<text x="-34" y="558" font-size="12" font-weight="normal" text-anchor="middle" fill="#a34a00">6</text>
</g>
<g class="bypass">
<path d="M0,384 L-48,384 Q-53,384 -53,389 L-53,702 Q-53,707 -48,707 L-6,707" fill="none" stroke="white" stroke-width="6"/>
<path d="M0,384 L-48,384 Q-53,384 -53,389 L-53,702 Q-53,707 -48,707 L-6,707" fill="none" stroke="#a34a00" stroke-width="1.3" stroke-dasharray="5 2"/>
<path d="M0,707 L-7,710 L-7,704 Z" fill="#a34a00"/>
<rect x="-60" y="431" width="15" height="16" rx="6" fill="white" stroke="#a34a00" stroke-width="0.8"/>
<text x="-53" y="443" font-size="12" font-weight="normal" text-anchor="middle" fill="#a34a00">1</text>
</g>
<g class="route">
<path d="M304,24 L328,24" fill="none" stroke="#3d4f63" stroke-width="1.3"/>
<path d="M334,24 L327,27 L327,21 Z" fill="#3d4f63"/>
<text x="319" y="17" font-size="12" font-weight="normal" text-anchor="middle" fill="#1c2733">3</text>
</g>
<g class="route">
<path d="M304,97 L328,97" fill="none" stroke="#3d4f63" stroke-width="1.3"/>
<path d="M334,97 L327,100 L327,94 Z" fill="#3d4f63"/>
<text x="319" y="90" font-size="12" font-weight="normal" text-anchor="middle" fill="#1c2733">23</text>
</g>
<g class="route">
<path d="M304,184 L328,184" fill="none" stroke="#3d4f63" stroke-width="1.3"/>
<path d="M334,184 L327,187 L327,181 Z" fill="#3d4f63"/>
<text x="319" y="177" font-size="12" font-weight="normal" text-anchor="middle" fill="#1c2733">20</text>
</g>
<g class="route">
<path d="M130,287 L154,287" fill="none" stroke="#3d4f63" stroke-width="1.3"/>
<path d="M160,287 L153,290 L153,284 Z" fill="#3d4f63"/>
<text x="145" y="280" font-size="12" font-weight="normal" text-anchor="middle" fill="#1c2733">2</text>
</g>
<g class="route">
<path d="M478,287 L502,287" fill="none" stroke="#3d4f63" stroke-width="1.3"/>
<path d="M508,287 L501,290 L501,284 Z" fill="#3d4f63"/>
<text x="493" y="280" font-size="12" font-weight="normal" text-anchor="middle" fill="#1c2733">5</text>
</g>
<g class="route">
<path d="M130,388 L154,388" fill="none" stroke="#3d4f63" stroke-width="1.3"/>
<path d="M160,388 L153,391 L153,385 Z" fill="#3d4f63"/>
<text x="145" y="381" font-size="12" font-weight="normal" text-anchor="middle" fill="#1c2733">1</text>
</g>
<g class="route">
<path d="M478,388 L502,388" fill="none" stroke="#3d4f63" stroke-width="1.3"/>
<path d="M508,388 L501,391 L501,385 Z" fill="#3d4f63"/>
<text x="493" y="381" font-size="12" font-weight="normal" text-anchor="middle" fill="#1c2733">5</text>
</g>
<g class="route">
<path d="M130,503 L154,503" fill="none" stroke="#3d4f63" stroke-width="1.3"/>
<path d="M160,503 L153,506 L153,500 Z" fill="#3d4f63"/>
<text x="145" y="496" font-size="12" font-weight="normal" text-anchor="middle" fill="#1c2733">4</text>
</g>
<g class="route">
<path d="M130,593 L154,593" fill="none" stroke="#3d4f63" stroke-width="1.3"/>
<path d="M160,593 L153,596 L153,590 Z" fill="#3d4f63"/>
<text x="145" y="586" font-size="12" font-weight="normal" text-anchor="middle" fill="#1c2733">2</text>
</g>
<g class="route">
<path d="M478,593 L502,593" fill="none" stroke="#3d4f63" stroke-width="1.3"/>
<path d="M508,593 L501,596 L501,590 Z" fill="#3d4f63"/>
<text x="493" y="586" font-size="12" font-weight="normal" text-anchor="middle" fill="#1c2733">3</text>
</g>
<g class="route">
<path d="M239,43 L239,67" fill="none" stroke="#3d4f63" stroke-width="1.3"/>
<path d="M239,73 L242,66 L236,66 Z" fill="#3d4f63"/>
<text x="245" y="60" font-size="12" font-weight="normal" text-anchor="start" fill="#1c2733">157</text>
</g>
<g class="route">
<path d="M239,116 L239,154" fill="none" stroke="#3d4f63" stroke-width="1.3"/>
<path d="M239,160 L242,153 L236,153 Z" fill="#3d4f63"/>
<text x="245" y="133" font-size="12" font-weight="normal" text-anchor="start" fill="#1c2733">134</text>
</g>
<g class="route">
<path d="M239,203 L239,233 L65,233 L65,257" fill="none" stroke="#3d4f63" stroke-width="1.3"/>
<path d="M65,263 L68,256 L62,256 Z" fill="#3d4f63"/>
<text x="71" y="250" font-size="12" font-weight="normal" text-anchor="start" fill="#1c2733">50</text>
</g>
<g class="route">
<path d="M239,203 L239,233 L413,233 L413,257" fill="none" stroke="#3d4f63" stroke-width="1.3"/>
<path d="M413,263 L416,256 L410,256 Z" fill="#3d4f63"/>
<text x="419" y="250" font-size="12" font-weight="normal" text-anchor="start" fill="#1c2733">64</text>
</g>
<g class="route">
<path d="M65,320 L65,358" fill="none" stroke="#3d4f63" stroke-width="1.3"/>
<path d="M65,364 L68,357 L62,357 Z" fill="#3d4f63"/>
<text x="71" y="337" font-size="12" font-weight="normal" text-anchor="start" fill="#1c2733">48</text>
</g>
<g class="route">
<path d="M65,424 L65,473" fill="none" stroke="#3d4f63" stroke-width="1.3"/>
<path d="M65,479 L68,472 L62,472 Z" fill="#3d4f63"/>
<text x="71" y="441" font-size="12" font-weight="normal" text-anchor="start" fill="#1c2733">39</text>
</g>
<g class="route">
<path d="M65,539 L65,563" fill="none" stroke="#3d4f63" stroke-width="1.3"/>
<path d="M65,569 L68,562 L62,562 Z" fill="#3d4f63"/>
<text x="71" y="556" font-size="12" font-weight="normal" text-anchor="start" fill="#1c2733">26</text>
</g>
<g class="route">
<path d="M65,629 L65,661" fill="none" stroke="#3d4f63" stroke-width="1.3"/>
<path d="M65,667 L68,660 L62,660 Z" fill="#3d4f63"/>
<text x="71" y="646" font-size="12" font-weight="normal" text-anchor="start" fill="#1c2733">21</text>
</g>
<g class="route">
<path d="M413,320 L413,358" fill="none" stroke="#3d4f63" stroke-width="1.3"/>
<path d="M413,364 L416,357 L410,357 Z" fill="#3d4f63"/>
<text x="419" y="337" font-size="12" font-weight="normal" text-anchor="start" fill="#1c2733">59</text>
</g>
<g class="route">
<path d="M413,424 L413,563" fill="none" stroke="#3d4f63" stroke-width="1.3"/>
<path d="M413,569 L416,562 L410,562 Z" fill="#3d4f63"/>
<text x="419" y="441" font-size="12" font-weight="normal" text-anchor="start" fill="#1c2733">47</text>
</g>
<g class="route">
<path d="M413,629 L413,661" fill="none" stroke="#3d4f63" stroke-width="1.3"/>
<path d="M413,667 L416,660 L410,660 Z" fill="#3d4f63"/>
<text x="419" y="646" font-size="12" font-weight="normal" text-anchor="start" fill="#1c2733">37</text>
</g>
<g class="stage">
<rect x="174" y="0" width="130" height="43" rx="3" fill="#e6eff8" stroke="#2f5d8a" stroke-dasharray="none"/>
<text x="181" y="17" font-size="12" font-weight="bold" text-anchor="start" fill="#1c2733">All households</text>
<text x="181" y="34" font-size="12" font-weight="normal" text-anchor="start" fill="#1c2733">Approached</text>
<text x="297" y="34" font-size="12" font-weight="normal" text-anchor="end" fill="#1c2733">160</text>
</g>
<g class="set_aside">
<rect x="334" y="0" width="220" height="43" rx="3" fill="#fff5f4" stroke="#a8322b" stroke-dasharray="2 2"/>
<text x="341" y="17" font-size="12" font-weight="bold" text-anchor="start" fill="#1c2733">Set aside</text>
<text x="341" y="34" font-size="12" font-weight="normal" text-anchor="start" fill="#1c2733">Impossible history, listed separately</text>
<text x="547" y="34" font-size="12" font-weight="normal" text-anchor="end" fill="#1c2733">3</text>
</g>
<g class="stage">
<rect x="174" y="73" width="130" height="43" rx="3" fill="#e6eff8" stroke="#2f5d8a" stroke-dasharray="none"/>
<text x="181" y="90" font-size="12" font-weight="bold" text-anchor="start" fill="#1c2733">Usable histories</text>
<text x="181" y="107" font-size="12" font-weight="normal" text-anchor="start" fill="#1c2733">Households</text>
<text x="297" y="107" font-size="12" font-weight="normal" text-anchor="end" fill="#1c2733">157</text>
</g>
<g class="departures">
<rect x="334" y="73" width="220" height="77" rx="3" fill="#f6f6f3" stroke="#85898c" stroke-dasharray="none"/>
<text x="341" y="90" font-size="12" font-weight="bold" text-anchor="start" fill="#1c2733">Left the study</text>
<text x="341" y="107" font-size="12" font-weight="normal" text-anchor="start" fill="#1c2733">Address vacant or not a dwelling</text>
<text x="547" y="107" font-size="12" font-weight="normal" text-anchor="end" fill="#1c2733">10</text>
<text x="341" y="124" font-size="12" font-weight="normal" text-anchor="start" fill="#1c2733">Declined to take part</text>
<text x="547" y="124" font-size="12" font-weight="normal" text-anchor="end" fill="#1c2733">5</text>
<text x="341" y="141" font-size="12" font-weight="normal" text-anchor="start" fill="#1c2733">No contact after six calls</text>
<text x="547" y="141" font-size="12" font-weight="normal" text-anchor="end" fill="#1c2733">8</text>
</g>
<g class="stage">
<rect x="174" y="160" width="130" height="43" rx="3" fill="#e6eff8" stroke="#2f5d8a" stroke-dasharray="none"/>
<text x="181" y="177" font-size="12" font-weight="bold" text-anchor="start" fill="#1c2733">Screening</text>
<text x="181" y="194" font-size="12" font-weight="normal" text-anchor="start" fill="#1c2733">Screened</text>
<text x="297" y="194" font-size="12" font-weight="normal" text-anchor="end" fill="#1c2733">134</text>
</g>
<g class="departures">
<rect x="334" y="160" width="220" height="60" rx="3" fill="#f6f6f3" stroke="#85898c" stroke-dasharray="none"/>
<text x="341" y="177" font-size="12" font-weight="bold" text-anchor="start" fill="#1c2733">Left the study</text>
<text x="341" y="194" font-size="12" font-weight="normal" text-anchor="start" fill="#1c2733">No resident aged 50 or over</text>
<text x="547" y="194" font-size="12" font-weight="normal" text-anchor="end" fill="#1c2733">13</text>
<text x="341" y="211" font-size="12" font-weight="normal" text-anchor="start" fill="#1c2733">Declined to take part</text>
<text x="547" y="211" font-size="12" font-weight="normal" text-anchor="end" fill="#1c2733">7</text>
</g>
<g class="stage">
<rect x="0" y="263" width="130" height="57" rx="3" fill="#e6eff8" stroke="#2f5d8a" stroke-dasharray="none"/>
<text x="7" y="280" font-size="12" font-weight="bold" text-anchor="start" fill="#1c2733">Home visits by a</text>
<text x="7" y="294" font-size="12" font-weight="bold" text-anchor="start" fill="#1c2733">community nurse</text>
<text x="7" y="311" font-size="12" font-weight="normal" text-anchor="start" fill="#1c2733">Assigned</text>
<text x="123" y="311" font-size="12" font-weight="normal" text-anchor="end" fill="#1c2733">50</text>
</g>
<g class="departures">
<rect x="160" y="263" width="145" height="88" rx="3" fill="#f6f6f3" stroke="#85898c" stroke-dasharray="none"/>
<text x="167" y="280" font-size="12" font-weight="bold" text-anchor="start" fill="#1c2733">Left the study</text>
<text x="167" y="297" font-size="12" font-weight="normal" text-anchor="start" fill="#1c2733">Moved out of the</text>
<text x="167" y="311" font-size="12" font-weight="normal" text-anchor="start" fill="#1c2733">study area</text>
<text x="298" y="297" font-size="12" font-weight="normal" text-anchor="end" fill="#1c2733">1</text>
<text x="167" y="328" font-size="12" font-weight="normal" text-anchor="start" fill="#1c2733">Too unwell to take</text>
<text x="167" y="342" font-size="12" font-weight="normal" text-anchor="start" fill="#1c2733">part</text>
<text x="298" y="328" font-size="12" font-weight="normal" text-anchor="end" fill="#1c2733">1</text>
</g>
<g class="stage">
<rect x="348" y="263" width="130" height="57" rx="3" fill="#e6eff8" stroke="#2f5d8a" stroke-dasharray="none"/>
<text x="355" y="280" font-size="12" font-weight="bold" text-anchor="start" fill="#1c2733">Usual care</text>
<text x="355" y="297" font-size="12" font-weight="normal" text-anchor="start" fill="#1c2733">Assigned</text>
<text x="471" y="297" font-size="12" font-weight="normal" text-anchor="end" fill="#1c2733">64</text>
</g>
<g class="departures">
<rect x="508" y="263" width="145" height="91" rx="3" fill="#f6f6f3" stroke="#85898c" stroke-dasharray="none"/>
<text x="515" y="280" font-size="12" font-weight="bold" text-anchor="start" fill="#1c2733">Left the study</text>
<text x="515" y="297" font-size="12" font-weight="normal" text-anchor="start" fill="#1c2733">Respondent died</text>
<text x="646" y="297" font-size="12" font-weight="normal" text-anchor="end" fill="#1c2733">2</text>
<text x="515" y="314" font-size="12" font-weight="normal" text-anchor="start" fill="#1c2733">Too unwell to take</text>
<text x="515" y="328" font-size="12" font-weight="normal" text-anchor="start" fill="#1c2733">part</text>
<text x="646" y="314" font-size="12" font-weight="normal" text-anchor="end" fill="#1c2733">2</text>
<text x="515" y="345" font-size="12" font-weight="normal" text-anchor="start" fill="#1c2733">Withdrew consent</text>
<text x="646" y="345" font-size="12" font-weight="normal" text-anchor="end" fill="#1c2733">1</text>
</g>
<g class="stage">
<rect x="0" y="364" width="130" height="60" rx="3" fill="#e6eff8" stroke="#2f5d8a" stroke-dasharray="none"/>
<text x="7" y="381" font-size="12" font-weight="bold" text-anchor="start" fill="#1c2733">Baseline</text>
<text x="7" y="398" font-size="12" font-weight="normal" text-anchor="start" fill="#1c2733">Interviewed</text>
<text x="123" y="398" font-size="12" font-weight="normal" text-anchor="end" fill="#1c2733">48</text>
<text x="7" y="415" font-size="12" font-weight="normal" text-anchor="start" fill="#1c2733">No later record</text>
<text x="123" y="415" font-size="12" font-weight="normal" text-anchor="end" fill="#1c2733">3</text>
</g>
<g class="departures">
<rect x="160" y="364" width="145" height="57" rx="3" fill="#f6f6f3" stroke="#85898c" stroke-dasharray="none"/>
<text x="167" y="381" font-size="12" font-weight="bold" text-anchor="start" fill="#1c2733">Left the study</text>
<text x="167" y="398" font-size="12" font-weight="normal" text-anchor="start" fill="#1c2733">Too unwell to take</text>
<text x="167" y="412" font-size="12" font-weight="normal" text-anchor="start" fill="#1c2733">part</text>
<text x="298" y="398" font-size="12" font-weight="normal" text-anchor="end" fill="#1c2733">1</text>
</g>
<g class="stage">
<rect x="348" y="364" width="130" height="60" rx="3" fill="#e6eff8" stroke="#2f5d8a" stroke-dasharray="none"/>
<text x="355" y="381" font-size="12" font-weight="bold" text-anchor="start" fill="#1c2733">Baseline</text>
<text x="355" y="398" font-size="12" font-weight="normal" text-anchor="start" fill="#1c2733">Interviewed</text>
<text x="471" y="398" font-size="12" font-weight="normal" text-anchor="end" fill="#1c2733">59</text>
<text x="355" y="415" font-size="12" font-weight="normal" text-anchor="start" fill="#1c2733">No later record</text>
<text x="471" y="415" font-size="12" font-weight="normal" text-anchor="end" fill="#1c2733">1</text>
</g>
<g class="departures">
<rect x="508" y="364" width="145" height="105" rx="3" fill="#f6f6f3" stroke="#85898c" stroke-dasharray="none"/>
<text x="515" y="381" font-size="12" font-weight="bold" text-anchor="start" fill="#1c2733">Left the study</text>
<text x="515" y="398" font-size="12" font-weight="normal" text-anchor="start" fill="#1c2733">Moved out of the</text>
<text x="515" y="412" font-size="12" font-weight="normal" text-anchor="start" fill="#1c2733">study area</text>
<text x="646" y="398" font-size="12" font-weight="normal" text-anchor="end" fill="#1c2733">2</text>
<text x="515" y="429" font-size="12" font-weight="normal" text-anchor="start" fill="#1c2733">Too unwell to take</text>
<text x="515" y="443" font-size="12" font-weight="normal" text-anchor="start" fill="#1c2733">part</text>
<text x="646" y="429" font-size="12" font-weight="normal" text-anchor="end" fill="#1c2733">2</text>
<text x="515" y="460" font-size="12" font-weight="normal" text-anchor="start" fill="#1c2733">Withdrew consent</text>
<text x="646" y="460" font-size="12" font-weight="normal" text-anchor="end" fill="#1c2733">1</text>
</g>
<g class="stage">
<rect x="0" y="479" width="130" height="60" rx="3" fill="#e6eff8" stroke="#2f5d8a" stroke-dasharray="none"/>
<text x="7" y="496" font-size="12" font-weight="bold" text-anchor="start" fill="#1c2733">3 months</text>
<text x="7" y="513" font-size="12" font-weight="normal" text-anchor="start" fill="#1c2733">Interviewed</text>
<text x="123" y="513" font-size="12" font-weight="normal" text-anchor="end" fill="#1c2733">39</text>
<text x="7" y="530" font-size="12" font-weight="normal" text-anchor="start" fill="#1c2733">No later record</text>
<text x="123" y="530" font-size="12" font-weight="normal" text-anchor="end" fill="#1c2733">3</text>
</g>
<g class="departures">
<rect x="160" y="479" width="145" height="74" rx="3" fill="#f6f6f3" stroke="#85898c" stroke-dasharray="none"/>
<text x="167" y="496" font-size="12" font-weight="bold" text-anchor="start" fill="#1c2733">Left the study</text>
<text x="167" y="513" font-size="12" font-weight="normal" text-anchor="start" fill="#1c2733">Respondent died</text>
<text x="298" y="513" font-size="12" font-weight="normal" text-anchor="end" fill="#1c2733">1</text>
<text x="167" y="530" font-size="12" font-weight="normal" text-anchor="start" fill="#1c2733">Too unwell to take</text>
<text x="167" y="544" font-size="12" font-weight="normal" text-anchor="start" fill="#1c2733">part</text>
<text x="298" y="530" font-size="12" font-weight="normal" text-anchor="end" fill="#1c2733">3</text>
</g>
<g class="stage">
<rect x="0" y="569" width="130" height="60" rx="3" fill="#e6eff8" stroke="#2f5d8a" stroke-dasharray="none"/>
<text x="7" y="586" font-size="12" font-weight="bold" text-anchor="start" fill="#1c2733">6 months</text>
<text x="7" y="603" font-size="12" font-weight="normal" text-anchor="start" fill="#1c2733">Interviewed</text>
<text x="123" y="603" font-size="12" font-weight="normal" text-anchor="end" fill="#1c2733">30</text>
<text x="7" y="620" font-size="12" font-weight="normal" text-anchor="start" fill="#1c2733">No later record</text>
<text x="123" y="620" font-size="12" font-weight="normal" text-anchor="end" fill="#1c2733">7</text>
</g>
<g class="departures">
<rect x="160" y="569" width="145" height="88" rx="3" fill="#f6f6f3" stroke="#85898c" stroke-dasharray="none"/>
<text x="167" y="586" font-size="12" font-weight="bold" text-anchor="start" fill="#1c2733">Left the study</text>
<text x="167" y="603" font-size="12" font-weight="normal" text-anchor="start" fill="#1c2733">Moved out of the</text>
<text x="167" y="617" font-size="12" font-weight="normal" text-anchor="start" fill="#1c2733">study area</text>
<text x="298" y="603" font-size="12" font-weight="normal" text-anchor="end" fill="#1c2733">1</text>
<text x="167" y="634" font-size="12" font-weight="normal" text-anchor="start" fill="#1c2733">Too unwell to take</text>
<text x="167" y="648" font-size="12" font-weight="normal" text-anchor="start" fill="#1c2733">part</text>
<text x="298" y="634" font-size="12" font-weight="normal" text-anchor="end" fill="#1c2733">1</text>
</g>
<g class="stage">
<rect x="348" y="569" width="130" height="60" rx="3" fill="#e6eff8" stroke="#2f5d8a" stroke-dasharray="none"/>
<text x="355" y="586" font-size="12" font-weight="bold" text-anchor="start" fill="#1c2733">6 months</text>
<text x="355" y="603" font-size="12" font-weight="normal" text-anchor="start" fill="#1c2733">Interviewed</text>
<text x="471" y="603" font-size="12" font-weight="normal" text-anchor="end" fill="#1c2733">47</text>
<text x="355" y="620" font-size="12" font-weight="normal" text-anchor="start" fill="#1c2733">No later record</text>
<text x="471" y="620" font-size="12" font-weight="normal" text-anchor="end" fill="#1c2733">7</text>
</g>
<g class="departures">
<rect x="508" y="569" width="145" height="43" rx="3" fill="#f6f6f3" stroke="#85898c" stroke-dasharray="none"/>
<text x="515" y="586" font-size="12" font-weight="bold" text-anchor="start" fill="#1c2733">Left the study</text>
<text x="515" y="603" font-size="12" font-weight="normal" text-anchor="start" fill="#1c2733">Respondent died</text>
<text x="646" y="603" font-size="12" font-weight="normal" text-anchor="end" fill="#1c2733">3</text>
</g>
<g class="stage">
<rect x="0" y="667" width="130" height="60" rx="3" fill="#e6eff8" stroke="#2f5d8a" stroke-dasharray="none"/>
<text x="7" y="684" font-size="12" font-weight="bold" text-anchor="start" fill="#1c2733">12 months</text>
<text x="7" y="701" font-size="12" font-weight="normal" text-anchor="start" fill="#1c2733">Interviewed</text>
<text x="123" y="701" font-size="12" font-weight="normal" text-anchor="end" fill="#1c2733">28</text>
<text x="7" y="718" font-size="12" font-weight="normal" text-anchor="start" fill="#1c2733">Finished here</text>
<text x="123" y="718" font-size="12" font-weight="normal" text-anchor="end" fill="#1c2733">28</text>
</g>
<g class="stage">
<rect x="348" y="667" width="130" height="60" rx="3" fill="#e6eff8" stroke="#2f5d8a" stroke-dasharray="none"/>
<text x="355" y="684" font-size="12" font-weight="bold" text-anchor="start" fill="#1c2733">12 months</text>
<text x="355" y="701" font-size="12" font-weight="normal" text-anchor="start" fill="#1c2733">Interviewed</text>
<text x="471" y="701" font-size="12" font-weight="normal" text-anchor="end" fill="#1c2733">43</text>
<text x="355" y="718" font-size="12" font-weight="normal" text-anchor="start" fill="#1c2733">Finished here</text>
<text x="471" y="718" font-size="12" font-weight="normal" text-anchor="end" fill="#1c2733">43</text>
</g>
<text x="-56" y="-22" font-size="17" font-weight="bold" text-anchor="start" fill="#1c2733">Healthy Homes Survey: flow of households</text>
<text x="-56" y="754" font-size="12" font-weight="normal" text-anchor="start" fill="#1c2733">Numbers are households. A dashed route carries those that missed the boxes it passes, and returned later. A household with several</text>
<text x="-56" y="768" font-size="12" font-weight="normal" text-anchor="start" fill="#1c2733">reasons for leaving is counted once, under the highest-ranked.</text>
</g>
</svg>
