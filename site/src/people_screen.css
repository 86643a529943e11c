form { max-width: none; margin-bottom: 2rem }
.invitation { display: grid; grid-template-columns: repeat(auto-fit, minmax(13rem, 1fr)); gap: 1rem; align-items: start }
