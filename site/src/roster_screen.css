.roster-heading { overflow-wrap: anywhere }

@media print {
  .screen-only { display: none }
}
