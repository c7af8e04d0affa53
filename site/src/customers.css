.customer { max-width: 16rem; font-weight: 700 }
span { overflow: hidden; text-overflow: ellipsis; white-space: nowrap }
.customers { display: contents }
[role="group"] { display: grid; outline: none }
