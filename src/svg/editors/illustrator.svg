<?xml version="1.0" encoding="utf-8"?>
<!-- Written by hand, in the manner of Illustrator. -->
<svg version="1.1" id="Layer_1" xmlns="http://www.w3.org/2000/svg" xmlns:xlink="http://www.w3.org/1999/xlink" x="0px" y="0px"
	 width="4in" height="2in" viewBox="0 0 288 144" style="enable-background:new 0 0 288 144;" xml:space="preserve">
<style type="text/css">
	.st0{fill:none;stroke:#FF0000;stroke-width:0.001;stroke-miterlimit:10;}
	.st1{display:none;}
	.st2{display:inline;font-family:'MyriadPro-Regular';}
</style>
<g id="Notes" class="st1"><text transform="matrix(1 0 0 1 9 20)" class="st2">R&amp;D</text></g>
<path class="st0" d="M168,108H48c-6.6,0-12-5.4-12-12V48c0-6.6,5.4-12,12-12h120c6.6,0,12,5.4,12,12v48
	C180,102.6,174.6,108,168,108z"/>
<polygon class="st0" points="60,60 70,60 65,70.5 "/>
</svg>
