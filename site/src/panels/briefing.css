.panel { align-self: stretch; align-content: space-between; font-size: .95rem }
button { min-height: 2.6rem }
small { text-align: center }
