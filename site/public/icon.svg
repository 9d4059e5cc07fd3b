<svg xmlns="http://www.w3.org/2000/svg" viewBox="0 0 14 14" shape-rendering="crispEdges">
  <path fill="#a32a26" d="M0 0h14v14H0z"/>
  <path fill="#ecdebe" d="M6 1h2v2h2v1h1v2h2v2h-2v2h-1v1H8v2H6v-2H4v-1H3V8H1V6h2V4h1V3h2z"/>
  <path fill="#213868" d="M6 4h2v2h2v2H8v2H6V8H4V6h2z"/>
</svg>
