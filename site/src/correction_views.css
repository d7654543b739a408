.corrections li { break-inside: avoid }
.corrections p { margin: 0 0 0.125rem }

@media print {
  button { display: none }
}
