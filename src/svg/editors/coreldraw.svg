<?xml version="1.0" encoding="UTF-16"?>
<!DOCTYPE svg PUBLIC "-//W3C//DTD SVG 1.1//EN" "http://www.w3.org/Graphics/SVG/1.1/DTD/svg11.dtd">
<!-- Written by hand, in the manner of CorelDRAW. -->
<svg xmlns="http://www.w3.org/2000/svg" xml:space="preserve" width="100mm" height="100mm" version="1.1" style="shape-rendering:geometricPrecision; text-rendering:geometricPrecision; fill-rule:evenodd; clip-rule:evenodd"
viewBox="0 0 10000 10000" xmlns:xodm="http://www.corel.com/coreldraw/odm/2003">
 <defs>
  <style type="text/css">
   <![CDATA[
    @font-face { font-family:"Arial";font-weight:normal;src:url("#FontID0") format(svg)}
    .str0 {stroke:red;stroke-width:7.62;stroke-miterlimit:22.9256}
    .fil0 {fill:none}
   ]]>
  </style>
 </defs>
 <g id="Layer_x0020_1">
  <metadata id="CorelCorpID_0Corel-Layer"/>
  <ellipse class="fil0 str0" cx="5000" cy="5000" rx="2540" ry="1270"/>
  <circle class="fil0 str0" transform="matrix(0.707107 -0.707107 0.707107 0.707107 5000 5000)" r="300"/>
 </g>
</svg>
