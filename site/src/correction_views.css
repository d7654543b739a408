.corrections li { break-inside: avoid }
.corrections p { margin: 0 0 0.125rem }
