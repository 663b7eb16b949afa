<?xml version="1.0" encoding="UTF-8" standalone="no"?>
<!-- Written by hand, in the manner of Inkscape. -->
<svg width="210mm" height="297mm" viewBox="0 0 210 297" version="1.1" id="svg5"
   inkscape:version="1.3" sodipodi:docname="tag.svg"
   xmlns:inkscape="http://www.inkscape.org/namespaces/inkscape"
   xmlns:sodipodi="http://sodipodi.sourceforge.net/DTD/sodipodi-0.dtd"
   xmlns:rdf="http://www.w3.org/1999/02/22-rdf-syntax-ns#"
   xmlns="http://www.w3.org/2000/svg" xmlns:svg="http://www.w3.org/2000/svg">
  <sodipodi:namedview id="view" pagecolor="#ffffff"><inkscape:grid type="xygrid" /></sodipodi:namedview>
  <defs id="defs2"><inkscape:path-effect effect="fillet_chamfer" id="effect" /></defs>
  <metadata><rdf:RDF /></metadata>
  <g inkscape:label="Layer 1" inkscape:groupmode="layer" id="layer1" transform="translate(0,-10)"
     style="display:inline">
    <rect id="rect1" width="50.8" height="25.4" x="20" y="30" ry="5"
       style="fill:none;stroke:#ff0000;stroke-width:1;stroke-dasharray:none;stroke-opacity:1;marker:none;overflow:visible;visibility:visible;vector-effect:non-scaling-stroke;-inkscape-stroke:hairline;paint-order:markers fill stroke" />
    <path id="path1" style="fill:none;stroke:#ff0000" sodipodi:type="arc"
       d="m 32,42 a 2,2 0 0 1 -2,2 2,2 0 0 1 -2,-2 c 0,-3 4,-3 4,0 z" />
  </g>
</svg>
