.pair { grid-template-columns: 1fr 1fr }
fieldset .row { flex-wrap: nowrap }
fieldset input { max-width: 12rem }

@media (width < 30rem) { .pair { grid-template-columns: 1fr } }
