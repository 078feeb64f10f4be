aside { display: grid; grid-template-columns: repeat(auto-fit, minmax(16rem, 1fr)); gap: 1rem 2.5rem }
p { margin: 0.4rem 0 0; line-height: 1.6 }
